// Compares the warnings with a model that redraws each gap both ways, in rows of any kind.
import random
import ../report { repeat_warnings }
import ../testing/generator { Sequence, TextAlignment, ungapped }
import ../testing/helpers { any_alignment }
import ./common { model_column_name }
import ./drawing { Drawing, shape_of }

// Redraws each of a variant's gaps on its own, as far to the right as it goes. Returns the columns
// that it comes to, outside the place where it's drawn.
fn reached_rightward(top: Sequence, variant: Sequence) -> List<Int> {
  drawn = Drawing(top, variant)
  shapes = List.filled_by(drawn.top.size, at => shape_of(drawn.top[at], drawn.below[at]))
  var reached = List<Int>()
  for first, shape in shapes {
    if shape is not :inserted | :deleted or shapes.get(first - 1) == shape { continue }
    var drawing = copy drawn, last = first, steps = 0
    while shapes.get(last + 1) == shape { last += 1 }
    while drawing.slide(first + steps, last + steps) {
      steps += 1
      end = if shape is :deleted { last + steps } else { first + steps }
      before = drawing.top[..end].count(symbol => symbol != '-')
      for column, symbol in top.symbols.bytes {
        if (symbol == '-') == (shape is :inserted)
            and ungapped(top.symbols[..column]).size == before {
          reached.push(column)
        }
      }
    }
  }

  reached
}

fn mirrored(row: Sequence) -> Sequence {
  Sequence { ..row, symbols: row.symbols.bytes.reversed().utf8_lossy() }
}

pub fn model_warnings(made_up: TextAlignment, columns: [Int]) -> Text {
  top = made_up.rows[0]
  var named = List.filled(top.symbols.size, List<Text>())
  for row in made_up.rows {
    leftward =
      reached_rightward(mirrored(top), mirrored(row)).map(column => named.size - 1 - column)
    for column in leftward + reached_rightward(top, row) { named[column].push_unique(row.name) }
  }

  var text = ""
  for column, names in named {
    if names.is_empty() or not columns.has(column) { continue }
    text.add("Warning at {model_column_name(top, column)}: ")
    text.add("a change in this repeat is drawn elsewhere in {names.join(", ")}.\n")
  }

  text
}

test "every column is warned of as by a model that redraws the gaps" (seed: u64) {
  var rng = random.new(seed)
  (alignment, made_up) = any_alignment(edit rng)
  columns = List.filled_by(alignment.width(), column => Int(column))
  expect repeat_warnings(alignment, columns.map(column => Size(column)), alignment.column_names())
    == model_warnings(made_up, columns)
}
