import ./rightmost
import ./testing/helpers { cells_of }

fn listed(reference: Str, variant: Str, start: Start = 1) -> List<Text> {
  find(cells_of(reference), cells_of(variant))
    .map(change => "{change.kind.name} {change.name(start)}")
}

test "each kind of difference is named" {
  expect listed("ACGT", "ACGT") == []
  expect listed("ACGT", "ATTT") == ["substitution 2C>T", "substitution 3G>T"]
  expect listed("ACGTA", "-C--A") == ["deletion 1delA", "deletion 3_4delGT"]
  expect listed("AC--GT", "ACTAGT") == ["insertion 2_3insTA"]
  expect listed("AC-T", "A-GT") == ["deletion 2delC", "insertion 2_3insG"]
}

test "gaps in the reference don't advance its positions" {
  expect listed("--A---CG", "--A-T-CT", 241) == ["insertion 241_242insT", "substitution 243G>T"]
}

test "columns that only other rows use don't split a difference" {
  expect listed("AC--GT", "A----T") == ["deletion 2_3delCG"]
  expect listed("A---T", "AC-GT") == ["insertion 1_2insCG"]
}

test "a run is listed once, however its known and unknown letters alternate" {
  expect listed("ANC-NG", "------") == ["deletion 1_5delANCNG"]
  expect listed("------", "NA-NCN") == ["insertion -1_1insNANCN"]
  expect listed("N-AN", "A-NN") == ["unknown 1_3?"]
}

test "an insertion between two deletions keeps them apart" {
  expect listed("A-C", "-G-") == ["deletion 1delA", "insertion 1_2insG", "deletion 2delC"]
}

test "differences at the ends, and before position 1" {
  expect listed("-AC-", "GACT") == ["insertion -1_1insG", "insertion 2_3insT"]
  expect listed("TACG", "C--G", -2) == ["substitution -2T>C", "deletion -1_1delAC"]
  expect listed("--", "AC") == ["insertion -1_1insAC"]
}

test "an unknown letter is neither a match nor a difference" {
  expect listed("ANNCG", "ANARG") == ["unknown 2_4?"]
  expect listed("AN-C-", "A--CN") == ["unknown 2delN", "unknown 3_4insN"]
  expect listed("ANC--", "---NG") == ["deletion 1_3delANC", "insertion 3_4insNG"]
  expect match_count(cells_of("AN-CNT"), cells_of("AN-GAT")) == 2
}

// How many letters come before this position, in a sequence whose first letter is at `start`.
fn index_of(number: Str, start: Start) -> Int {
  value = number.to_int() else panic("{number} isn't a position")
  expect value != 0
  if start < 0 < value { return value - start - 1 }
  if value < 0 < start { value - start + 1 } else { value - start }
}

// Carries out a name as a reader would. Letters that it calls unknown become underscores.
fn follow(name: Str, sequence: Str, start: Start) -> Text {
  end = name.skip(0, ascii_set("0123456789-_"))
  (from, to) = name[..end].cut('_')
  expect to != from
  first = index_of(from, start)
  last = index_of(to else from, start)
  if name[end..].strip_prefix("ins") is some(added) {
    expect first == last - 1
    return "{sequence[..last]}{added}{sequence[last..]}"
  }

  if name[end..] == "?" {
    return "{sequence[..first]}{"_".repeat(last + 1 - first)}{sequence[last + 1..]}"
  }

  (removed, added) = name[end..].trim_prefix("del").cut('>')
  expect sequence[first..last + 1] == removed
  "{sequence[..first]}{added else ""}{sequence[last + 1..]}"
}

fn follow_all(changes: [Change], reference: [Cell], start: Start) -> Text {
  var sequence = cells.spell(reference).replace("-", "")
  for change in reverse changes { sequence = follow(change.name(start), sequence, start) }
  sequence
}

type KnownCell = Cell where not it.is_unknown

test "following the names turns the reference into the variant" (
  columns: List<(KnownCell, KnownCell)>,
  start: Start,
) {
  reference: List<Cell> = columns.map(column => column.0)
  variant: List<Cell> = columns.map(column => column.1)
  expect follow_all(find(reference, variant), reference, each(1, start))
    == cells.spell(variant).replace("-", "")
}

// Two letters make repeats likely.
type RepeatCell = Cell where it is :a | :c | :gap

test "following the rightmost names turns the reference into the variant" (
  columns: List<(RepeatCell, RepeatCell)>,
  start: Start,
) {
  reference: List<Cell> = columns.map(column => column.0)
  variant: List<Cell> = columns.map(column => column.1)
  placed = rightmost.last_places(find(reference, variant), reference, variant)
  expect follow_all(placed, reference, start) == cells.spell(variant).replace("-", "")
}

test "the names lose only the letters of columns that can't be compared" {
  symbols = ["A", "C", "N", "-"]
  pairs = symbols.flat_map(top => symbols.map(below => (top, below)))
  start: Start = each(-4, -2, -1, 1, 2, 1_000_000_000_000_000_000)
  for first in pairs {
    for second in pairs {
      for third in pairs {
        columns = [first, second, third]
        reference = cells_of(columns.map(column => column.0).join(""))
        variant = cells_of(columns.map(column => column.1).join(""))
        expected = columns.map(((top, below)) => match (top, below) {
          (_, "-") => ""
          ("-", _) => below
          ("N", _) | (_, "N") => "_"
          else => below
        })

        expect follow_all(find(reference, variant), reference, start) == expected.join("")
      }
    }
  }
}
