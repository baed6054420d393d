// Compares `diff`, with and without `--rightmost`, with a plain model.
import random
import ../report { all_differences }
import ../testing/generator { Sequence, TextAlignment, nth_position, ungapped }
import ../testing/helpers { any_alignment }
import ./common { model_heading, model_labels, only_gaps_differ, position_before }
import ./drawing { Drawing, Shape, shape_of, used_columns }

fn has_known_letter(symbols: Str) -> Bool { symbols.bytes.any(symbol => "ACGT".has(symbol)) }

// The kind and the name of what the columns `first..end` hold.
fn model_name(top: Sequence, variant: Sequence, first: Int, end: Int) -> (Text, Text) {
  removed = ungapped(top.symbols[first..end])
  added = ungapped(variant.symbols[first..end])
  from = nth_position(top.start, ungapped(top.symbols[..first]).size + 1)
  to = position_before(top, end)
  place = if from == to { "{from}" } else { "{from}_{to}" }
  match shape_of(top.symbols[first], variant.symbols[first]) {
    :inserted =>
      (if has_known_letter(added) { "insertion" } else { "unknown" }, "{to}_{from}ins{added}")
    :deleted =>
      (if has_known_letter(removed) { "deletion" } else { "unknown" }, "{place}del{removed}")
    :changed => ("substitution", "{place}{removed}>{added}")
    else => ("unknown", "{place}?")
  }
}

// The name and the regions of each run that can be redrawn further right, by its first column.
fn model_moves(
  made_up: TextAlignment,
  variant: Sequence,
  runs: [(Shape, Int, Int)],
) -> Map<Int, (Text, Text)> {
  top = made_up.rows[0]
  columns = List.filled_by(top.symbols.size, column => Int(column))
  used = used_columns(top, variant)
  letter_columns = columns.filter(column => top.symbols[column] != '-')
  var drawing = Drawing(top, variant), moves = Map<Int, (Text, Text)>()
  for (shape, drawn_first, drawn_last) in runs.reversed() {
    var first = used.count(column => column < drawn_first)
    var last = used.count(column => column < drawn_last)
    while drawing.slide(first, last) {
      first += 1
      last += 1
      (_, name) = model_name(
        Sequence { ..top, symbols: drawing.top.utf8_lossy() },
        Sequence { ..variant, symbols: drawing.below.utf8_lossy() },
        first,
        last + 1,
      )
      before = drawing.top[..first].count(symbol => symbol != '-')
      moves[drawn_first] = (
        name,
        if shape is :inserted {
          model_labels(made_up, letter_columns[before - 1], letter_columns[before - 1])
        } else {
          model_labels(made_up, letter_columns[before], letter_columns[before + last - first])
        },
      )
    }
  }

  moves
}

fn model_regions(labels: Str) -> Text {
  if labels.is_empty() { "" } else { "  in {labels}" }
}

fn model_differences(
  made_up: TextAlignment,
  variant: Sequence,
  is_rightmost: Bool = false,
) -> Text {
  top = made_up.rows[0]
  var runs = List<(Shape, Int, Int)>(), matches = 0
  for column, symbol in top.symbols.bytes {
    if symbol == '-' and variant.symbols[column] == '-' { continue }
    shape = shape_of(symbol, variant.symbols[column])
    if shape is :same { matches += 1 }
    if shape is not :changed and runs.last()?.0 == shape {
      runs[runs.size - 1].2 = column
    } else {
      runs.push((shape, column, column))
    }
  }

  moves = model_moves(made_up, variant, runs)
  var kinds = List<Text>(), lines = ""
  for (_, first, last) in runs.filter(run => run.0 is not :same) {
    (kind, name) = model_name(top, variant, first, last + 1)
    if is_rightmost and moves.get(first) is some((moved, labels)) {
      lines.add("  {kind.pad_end(14)}{moved}{model_regions(labels)}  drawn as {name}\n")
    } else {
      lines.add("  {kind.pad_end(14)}{name}{model_regions(model_labels(made_up, first, last))}\n")
    }

    kinds.push(kind)
  }

  if only_gaps_differ(top, variant) {
    lines.add("  These cancel out: the two rows differ only in where their gaps are drawn.\n")
  }

  totals = ["substitution", "insertion", "deletion"].map(
    kind => kinds.count(each => each == kind).with_noun(kind)
  )
  "\n{variant.name}: {totals.join(", ")}, {matches.with_noun("match", "matches")}\n{lines}"
}

test "diff prints what a plain model does" (seed: u64) {
  var rng = random.new(seed)
  (alignment, made_up) = any_alignment(edit rng)
  variants = made_up.rows[1..].map(variant => model_differences(made_up, variant))
  expect all_differences(alignment) == model_heading(made_up.rows[0]) + variants.join("")
}

test "diff --rightmost prints what a model that redraws the gaps does" (seed: u64) {
  var rng = random.new(seed)
  (alignment, made_up) = any_alignment(edit rng)
  variants =
    made_up.rows[1..].map(variant => model_differences(made_up, variant, is_rightmost: true))
  expect all_differences(alignment, is_rightmost: true)
    == model_heading(made_up.rows[0]) + variants.join("")
}
