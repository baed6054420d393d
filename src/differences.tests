import ./helpers { cells_of }

fn listed(reference: Str, variant: Str, start: Start = 1) -> List<Text> {
  find(cells_of(reference), cells_of(variant))
    .map(change => "{change.kind.name} {change.name(start)}")
}

test "each kind of difference is named" {
  expect listed("ACGT", "ACGT") == []
  expect listed("ACGT", "ATTT") == ["substitution 2C>T", "substitution 3G>T"]
  expect listed("ACGTA", "-C--A") == ["deletion 1delA", "deletion 3_4delGT"]
  expect listed("AC--GT", "ACTAGT") == ["insertion 2_3insTA"]
  expect listed("AC-T", "A-GT") == ["deletion 2delC", "insertion 2_3insG"]
}

test "gaps in the reference don't advance its positions" {
  expect listed("--A---CG", "--A-T-CT", 241) == ["insertion 241_242insT", "substitution 243G>T"]
}

test "columns that only other rows use don't split a difference" {
  expect listed("AC--GT", "A----T") == ["deletion 2_3delCG"]
  expect listed("A---T", "AC-GT") == ["insertion 1_2insCG"]
}

test "a run is listed once, however its known and unknown letters alternate" {
  expect listed("ANC-NG", "------") == ["deletion 1_5delANCNG"]
  expect listed("------", "NA-NCN") == ["insertion -1_1insNANCN"]
  expect listed("N-AN", "A-NN") == ["unknown 1_3?"]
}

test "an insertion between two deletions keeps them apart" {
  expect listed("A-C", "-G-") == ["deletion 1delA", "insertion 1_2insG", "deletion 2delC"]
}

test "differences at the ends, and before position 1" {
  expect listed("-AC-", "GACT") == ["insertion -1_1insG", "insertion 2_3insT"]
  expect listed("TACG", "C--G", -2) == ["substitution -2T>C", "deletion -1_1delAC"]
  expect listed("--", "AC") == ["insertion -1_1insAC"]
}

test "an unknown letter is neither a match nor a difference" {
  expect listed("ANNCG", "ANARG") == ["unknown 2_4?"]
  expect listed("AN-C-", "A--CN") == ["unknown 2delN", "unknown 3_4insN"]
  expect listed("ANC--", "---NG") == ["deletion 1_3delANC", "insertion 3_4insNG"]
  expect match_count(cells_of("AN-CNT"), cells_of("AN-GAT")) == 2
}

// Carries out a name as a reader would, on a sequence whose first letter is at position 1.
fn follow(name: Str, sequence: Str) -> Text {
  end = name.find_in(ascii_set("diACGT")) else panic("no letters in {name}")
  (from, to) = name[..end].cut('_')
  first = from.to_int() else panic("no position in {name}")
  last = (to else from).to_int() else panic("no position in {name}")
  if name[end..].strip_prefix("ins") is some(added) {
    expect first == (if last == 1 { -1 } else { last - 1 })
    return "{sequence[..last - 1]}{added}{sequence[last - 1..]}"
  }

  (removed, added) = name[end..].trim_prefix("del").cut('>')
  expect sequence[first - 1..last] == removed
  "{sequence[..first - 1]}{added else ""}{sequence[last..]}"
}

type KnownCell = Cell where not it.is_unknown

test "following the names turns the reference into the variant" (
  columns: List<(KnownCell, KnownCell)>,
) {
  reference: List<Cell> = columns.map(column => column.0)
  variant: List<Cell> = columns.map(column => column.1)
  var sequence = cells.spell(reference).replace("-", "")
  for change in find(reference, variant).reversed() { sequence = follow(change.name(1), sequence) }
  expect sequence == cells.spell(variant).replace("-", "")
}
