// Compares the warnings with a model that slides nothing. It gives each row one gap, and spells out
// the sequence that the gap would give at every other place.
import random { Rng }
import server/scenarios
import ../main { printed, typed, with_tool }
import ../testing/generator { nth_position }

// A made-up reference, and how many columns of gaps come before each letter and after the last.
type Gene { letters: Text, gaps: List<Int> }

// A row that lacks `size` of the letters from `at` on, or else has `added` there.
type Allele { name: Text, at: Int, size: Int, added: Text }

fn any_letters(edit rng: Rng, size: Int) -> Text {
  List.filled_by(size, _ => ["A", "A", "C"][rng.below(3)]).join("")
}

fn any_allele(edit rng: Rng, gene: Gene, name: Str) -> Allele {
  at = rng.below(gene.letters.size + 1)
  if rng.below(2) == 0 {
    return Allele { name, at, size: rng.below(min(3, gene.letters.size - at) + 1), added: "" }
  }

  Allele { name, at, size: 0, added: any_letters(edit rng, rng.below(gene.gaps[at] + 1)) }
}

fn Allele.line(self, gene: Gene) -> Text {
  var line = "{@name} "
  for at, gaps in gene.gaps {
    line.add((if at == @at { @added[..] } else { "" }).pad_end(gaps, '-'))
    if at < gene.letters.size {
      line.add(if @at <= at < @at + @size { "-" } else { gene.letters[at..at + 1] })
    }
  }

  line + "\n"
}

fn without(letters: Str, at: Int, size: Int) -> Text { "{letters[..at]}{letters[at + size..]}" }

// The other places where an assay could call the allele's gap, since the sequence is the same.
fn Allele.other_places(self, gene: Gene) -> List<Int> {
  sequence = "{gene.letters[..@at]}{@added}{gene.letters[@at + @size..]}"
  List
    .filled_by(gene.letters.size - @size + 1, at => Int(at))
    .filter(
      at => at != @at and without(sequence, at, @added.size) == without(gene.letters, at, @size)
    )
}

// Each position, from left to right, with the alleles that may be called there but aren't drawn so.
fn unsure_positions(gene: Gene, variants: [Allele]) -> Map<Text, List<Allele>> {
  var unsure = Map<Text, List<Allele>>()
  for at, gaps in gene.gaps {
    for gap in 1..=gaps {
      unsure["{nth_position(1, at)}.{gap}"] =
        variants.filter(allele => allele.added != "" and allele.other_places(gene).has(at))
    }

    if at == gene.letters.size { break }
    unsure["{at + 1}"] = variants.filter(allele => {
      not (allele.at <= at < allele.at + allele.size)
        and allele.other_places(gene).any(place => place <= at < place + allele.size)
    })
  }

  unsure
}

test "type warns wherever an assay could call a row's only gap, unless it's drawn there" (seed: u64)
    with scenarios {
  var rng = random.new(seed)
  letters = any_letters(edit rng, 1 + rng.below(9))
  gene = Gene { letters, gaps: List.filled_by(letters.size + 1, _ => Int(rng.below(3))) }
  variants = List.filled_by(6, index => any_allele(edit rng, gene, "v{index}"))
  var lines = variants.map(allele => allele.line(gene))
  lines.insert(rng.below(3), Allele { name: "ref", at: 0, size: 0, added: "" }.line(gene))

  unsure = unsure_positions(gene, variants)
  var listed = unsure.keys()
  rng.shuffle(edit listed)
  listed.truncate(1 + rng.below(listed.size))
  var expected = "Reference: ref, positions 1 to {letters.size}"
  for name, named in unsure {
    if named.is_empty() or not listed.has(name) { continue }
    rows = named.map(allele => allele.name).join(", ")
    expected.add("\nWarning at {name}: a change in this repeat is drawn elsewhere in {rows}.")
  }

  // A position counts even if no sample has a call there.
  calls = "position {listed.join(" ")}\nd1{" ?".repeat(listed.size)}"
  with_tool(() => {
    expect typed(lines.join(""), calls, "--reference ref") == printed("{expected}\n\nd1: no calls")
  })
}
