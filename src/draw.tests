import random
import ./alignment_file { read_alignment }
import ./testing/helpers { any_alignment, as_text }

fn redrawn(file: Str, width: Width) -> Text { draw(read_alignment(file), width) }

test "only a match is drawn as a dot" {
  expect redrawn("a ACN-T-\nb ....-G", 60) == "a 1 ACN-T- 4\nb 1 ..N--G 4\n"
}

test "a line of gaps has no counts" {
  expect redrawn("top -2 ACGT\nb 1 --..", 2)
    == "top -2 AC -1\nb      --\n\ntop  1 GT 2\nb    1 .. 2\n"
}

test "a ruler numbers the positions before 1 too" {
  expect redrawn("a -11 ACG", 60) == "     -10\n       |\na -11 ACG -9\n"
}

test "regions and rulers follow their columns" {
  expect redrawn("     [===] exon\n      ^ site\na 8 AC-GTAC", 2) == """
          [ exon
    a  8 AC 9

         == exon
         ^ site
         10
          |
    a 10 -G 10

         =] exon
    a 11 TA 12

    a 13 C 13

    """
}

type Name = plain | number | wide | dots | bracket
type Label = exon | number | dashed | wide | raised

table name_text(name: Name) -> Str {
  :plain   => "ABO*A1.01"
  :number  => "01"
  :wide    => "型é"
  :dots    => ".-"
  :bracket => "[#]"
}

table label_text(label: Label) -> Str {
  :exon   => "exon 7"
  :number => "7"
  :dashed => "-35 = D--"
  :wide   => "#型 G>A|"
  :raised => "Jk^b^ 3^-"
}

// A row's cells repeat to fill the alignment.
type Pattern = List<Cell> where not it.is_empty()
type Columns = Int where 1 <= it <= 45

fn made_row(name: Name, start: numbering.Start, pattern: Pattern, columns: Columns) -> Row {
  row = List.filled_by(columns, column => pattern[column % pattern.size])

  // A row of gaps has nowhere to print its start.
  Row {
    name: name_text(name),
    start: if cells.letter_count(row) == 0 { 1 } else { start },
    cells: row,
  }
}

fn made_regions(ends: Map<Label, (u8, u8)>, columns: Columns) -> List<Region> {
  ends
    .map((label, (one, other)) => {
      (a, b) = (Int(one) % columns, Int(other) % columns)
      Region { first: min(a, b), last: max(a, b), label: label_text(label) }
    })
    .sorted_by(region => (region.first, region.last, region.label[..]))
}

type Rows = Map<Name, (numbering.Start, Pattern)> where not it.is_empty()

test "any reference and any width read back as the same rows and regions" (
  rows: Rows,
  columns: Columns,
  ends: Map<Label, (u8, u8)>,
  redraws: List<(Name, Width)>,
) {
  original = Alignment {
    comments: ["# a note"],
    rows: rows.map((name, (start, pattern)) => made_row(name, start, pattern, columns)),
    regions: made_regions(ends, columns),
  }

  var current = read_alignment(draw(original, 60))
  expect current == original
  for (name, width) in redraws {
    expect current.change_reference(name_text(name)) == rows.has(name)
    current = read_alignment(draw(current, width))
    if rows.has(name) { expect current.rows[0].name == name_text(name) }
    expect current.rows.sorted_by(row => row.name[..])
      == original.rows.sorted_by(row => row.name[..])
    expect (current.regions, current.comments) == (original.regions, original.comments)
  }
}

test "a file in any layout keeps its rows and regions when it's redrawn" (seed: u64) {
  var rng = random.new(seed)
  (alignment, made_up) = any_alignment(edit rng)
  expect as_text(read_alignment(draw(alignment, 1 + rng.below(45)))) == made_up
}

test "a label with a ^ is the same after redrawing, at any width" {
  label = each("Fy^a", "a^", "1^2^3", "-1^-", "K^ =x", "é Z^é")
  size = each(1..=5)
  regions: List<Region> = [Region { first: 1, last: size, label }]
  original = Alignment { ..read_alignment("a ACGTACG"), regions }
  expect read_alignment(draw(original, each(1..=8))) == original
}
