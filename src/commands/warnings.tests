// Runs `type` and `pick` on changes that could slide along a repeat.
import server/scenarios { run_command }
import ../main { printed, typed, with_tool }

const two_drawings = "ref ACCCGT\nx   A-CCGT\ny   ACC-GA\n"

test "type warns of a deletion that's drawn elsewhere in its repeat" with scenarios {
  with_tool(() => {
    expect typed(two_drawings, "position 4\nd1 C/-\n") == printed("""
      Reference: ref, positions 1 to 6
      Warning at 4: a change in this repeat is drawn elsewhere in x.

      d1: 2 matching, 0 possible
        (ref or x) + y
        Test next: 2
      """)
  })
}

test "type warns once at each listed position, from left to right" with scenarios {
  with_tool(() => {
    genes = """
      ref   C--AGAGA--TCCCCG
      early .AG.............
      late  ........GA......
      short .----...........
      end   ..............-.
      snp   ...........-.T..
      part  ...........-.N..
      """
    expect typed(genes, "position 11 9 7 6.1 5 2 1.2\nd1 C C T - G A -\n") == printed("""
      Reference: ref, positions 1 to 12
      Warning at 1.2: a change in this repeat is drawn elsewhere in late.
      Warning at 5: a change in this repeat is drawn elsewhere in short.
      Warning at 6.1: a change in this repeat is drawn elsewhere in early.
      Warning at 9: a change in this repeat is drawn elsewhere in end, snp, part.

      d1: 6 matching, 0 possible
        (ref or snp or part) + (ref or snp or part)
        Test next: 8
      """)
  })
}

test "a row is named at an uncalled position, but not where its own gap is drawn" with scenarios {
  with_tool(() => {
    genes = "ref ACCCGT\nx   A-CCGT\ndel ------\n"
    expect typed(genes, "position 6 4 2\nd1 T ? ?\n") == printed("""
      Reference: ref, positions 1 to 6
      Warning at 4: a change in this repeat is drawn elsewhere in x.

      d1: 5 matching, 0 possible
        (ref or x) + (ref or x)
        (ref or x) + del
        Test next: 2
      """)
  })
}

test "an insertion against the chosen reference reaches none of its letters" with scenarios {
  with_tool(() => {
    genes = "A1  1055 GGAACCCGTGAG 1066\nA2  1055 ....-....... 1065\n"
    calls = "position\t1058.1\t1060\nd1 \t C/-\tC\t\n"
    expect typed(genes, calls, "--reference A2") == printed("""
      Reference: A2, positions 1055 to 1065

      d1: 1 matching, 0 possible
        A2 + A1
      """)
  })
}

test "pick keeps two drawings of one deletion, and warns of both" with scenarios {
  with_tool(() => {
    expect run_command("pick -", input: two_drawings) == printed("""
      Reference: ref, positions 1 to 6
      Picked: 2 positions
      Warning at 2: a change in this repeat is drawn elsewhere in y.
      Warning at 4: a change in this repeat is drawn elsewhere in x.

      position  2  4
      ref       C  C
      x         -  C
      y         C  -
      """)
  })
}
