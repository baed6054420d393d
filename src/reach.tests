import ./testing/helpers { cells_of }

// Has a ^ in each column that's reached.
fn reach(reference: Str, variant: Str) -> Text {
  reached = reached_columns(cells_of(reference), cells_of(variant))
  reached.map(is_reached => if is_reached { "^" } else { "." }).join("")
}

test "a deletion reaches the letters that it could remove, other than its own" {
  expect reach("ACCCG", "AC-CG") == ".^.^."
  expect reach("CAGAGAT", "CA--GAT") == ".^..^^."
  expect reach("A-AA-A", "A--A-A") == "^..^.^"
  expect reach("ACG", each("A-G", "---", "ATG", "ACG")) == "..."
}

test "an insertion reaches every gap at its other places, and none at its own" {
  expect reach("-A--A--C-", "-A-AA--C-") == "^....^^.."
  expect reach("C--A-G-T-", "CAGA-G-T-") == "....^.^.."
  expect reach("---", "A-A") == "..."
}

test "a change reaches no further than where the row's other differences are drawn" {
  expect reach("AAAAAAA", "AGA-AGA") == "..^.^.."
  expect reach("AAAAAA", "A-AA-A") == "^.^^.^"
  expect reach("AAA-AA", "A-AGAA") == "^.^..."

  // Two insertions may come to one place, as under --rightmost.
  expect reach("C-A--A-T", "CAAAAA-T") == ".^.^^.^."
}

test "an unknown letter in either row ends a change's reach" {
  expect reach("AAAAAAA", "ANA-ANA") == "..^.^.."
  expect reach("ANAAANA", each("ANA-ANA", "AAA-AAA")) == "..^.^.."
  expect reach("NNN", "N-N") == "..."
  expect reach("CANAT", "C--AT") == "...^."
  expect reach("CANAT", "CA--T") == ".^..."
}
