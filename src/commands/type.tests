// Runs `type`.
import server/scenarios { run_command, write_file }
import ../main { printed, refused, typed, with_tool }

const alleles = """
  ref  245 ACGTGGTGAC CCCTT--GGC 262
  weak     .......... ..T..--...
  null     ......-... .....--...
  long     .......... .....AG...
  both     ......-... ..T..--...
  """

test "type lists the pairs that fit, or else the nearest" with scenarios {
  with_tool(() => {
    expect typed(alleles, "position 257 251\nd1 T T/-\nd2 A -\nd3 N ?") == printed("""
      Reference: ref, positions 245 to 262

      d1: 1 matching, 0 possible
        weak + both

      d2: 0 matching, 0 possible
        No pair fits. The nearest are:
        null + null  fails at 257
        null + both  fails at 257
        both + both  fails at 257

      d3: no calls
      """)
    expect typed(alleles, "position 251") == printed("Reference: ref, positions 245 to 262")
  })
}

test "type lists both phases of two calls, which no position tells apart" with scenarios {
  with_tool(() => {
    calls = """
      position  251  257  259.1
      donor1    T/-  C    -
      donor2    -/t  Y    -/-
      donor3    T    C/C  A
      donor4    T    y    -/A
      """
    expect typed(alleles, calls) == printed("""
      Reference: ref, positions 245 to 262

      donor1: 1 matching, 0 possible
        ref + null

      donor2: 2 matching, 0 possible
        ref + both
        weak + null
        No position tells these apart.

      donor3: 1 matching, 0 possible
        long + long

      donor4: 1 matching, 0 possible
        weak + long
      """)
  })
}

test "type groups the rows that the called positions don't tell apart" with scenarios {
  with_tool(() => {
    calls = "position\t257\t251\n\n#12\tC\tT\nd2\t?\t-\nd3\tN\t?\nd4\tT/C\tn\n"
    expect typed(alleles, calls) == printed("""
      Reference: ref, positions 245 to 262

      #12: 3 matching, 0 possible
        (ref or long) + (ref or long)
        Test next: 259.1

      d2: 3 matching, 0 possible
        (null or both) + (null or both)
        Test next: 257

      d3: no calls

      d4: 6 matching, 0 possible
        (ref or null or long) + (weak or both)
        Test next: 251
      """)
  })
}

test "a pair with an unknown letter at a called position is only possible" with scenarios {
  with_tool(() => {
    genes = "ref  -2 ACGTAC\npart    .N.R..\nalt     .T....\nfar     .?.N.G\ncut     .-....\n"
    calls = "position 2 -1\nd1 T Y\nd2 T -\nd3 C/T C\nd4 ? A/T\n"
    expect typed(genes, calls) == printed("""
      Reference: ref, positions -2 to 4

      d1: 1 matching, 7 possible
        ref + alt
        ref + (part or far)  unknown at -1, 2
        (part or far) + (part or far)  unknown at -1, 2
        (part or far) + alt  unknown at -1, 2
        Test next: 4

      d2: 1 matching, 5 possible
        cut + cut
        (part or far) + (part or far)  unknown at -1, 2
        (part or far) + cut  unknown at -1, 2
        Test next: 4

      d3: 0 matching, 5 possible
        ref + (part or far)  unknown at -1, 2
        (part or far) + (part or far)  unknown at -1, 2
        Test next: 4

      d4: 0 matching, 5 possible
        (part or far) + (part or far)  unknown at -1
        (part or far) + alt  unknown at -1
        Test next: 4
      """)
  })
}

test "a deleted gene is judged as a second copy of its partner" with scenarios {
  with_tool(() => {
    genes = "RHD  1 ACGTAC 6\ndel    ------\nweak   ..T...\nshort  ..-...\n"
    calls = "position 3\nd1 G\nd2 K\nd3 -\nd4 G/-\n"
    expect typed(genes, calls) == printed("""
      Reference: RHD, positions 1 to 6

      d1: 2 matching, 0 possible
        RHD + RHD
        RHD + del
        No position tells these apart.

      d2: 1 matching, 0 possible
        RHD + weak

      d3: 3 matching, 0 possible
        del + del
        del + short
        short + short
        Test next: 1

      d4: 1 matching, 0 possible
        RHD + short
      """)
  })
}

test "a row with an unknown letter is never a deleted gene" with scenarios {
  with_tool(() => {
    expect typed("ref  ACGTA\npart --N--\ndel  -----", "position 1\nd1 A") == printed("""
      Reference: ref, positions 1 to 5

      d1: 2 matching, 0 possible
        ref + ref
        ref + del
        No position tells these apart.
      """)
  })
}

test "type takes its positions and its order of rows from the chosen reference" with scenarios {
  with_tool(() => {
    genes = "ref  9 AC--GT\nlong   ..TT..\nweak   G.--.C\npart   G.--.N\n"
    calls = "position 14 9 11\nd1 Y R T/-\nd2 T A G\nd3 G G T\nd4 A G -\n"
    expect typed(genes, calls, "--reference long") == printed("""
      Reference: long, positions 9 to 14

      d1: 1 matching, 1 possible
        long + weak
        long + part  unknown at 14
        No position tells these apart.

      d2: 0 matching, 0 possible
        No pair fits. The nearest are:
        long + long  fails at 11
        long + ref  fails at 11
        ref + ref  fails at 11

      d3: 0 matching, 0 possible
        No pair fits. The nearest are:
        part + part  fails at 11  unknown at 14

      d4: 0 matching, 1 possible
        part + part  unknown at 14
      """)
  })
}

test "the next test is the position that tells the most pairs apart" with scenarios {
  with_tool(() => {
    genes = "ref ACGT\na   T...\nb   ...A\nc   T..A\nd   .G.C\n"
    calls = "position 3\nd1 G\n"
    expect typed(genes, calls) == printed("""
      Reference: ref, positions 1 to 4

      d1: 15 matching, 0 possible
        (ref or a or b or c or d) + (ref or a or b or c or d)
        Test next: 4
      """)
  })
}

test "counts of pairs have commas from 1,000" with scenarios {
  with_tool(() => {
    genes = List.filled_by(90, row => "r{row} {if row < 45 { "A" } else { "N" }}\n").join("")
    expect typed(genes, "position 1\nd1 A").stdout.contains("d1: 1,035 matching, 3,060 possible\n")
  })
}

test "type checks FILE first, and either file may be standard input, but not both" with scenarios {
  with_tool(() => {
    write_file("calls", "position 2\nd1 C")
    expect run_command("type - calls", input: "a AC")
      == printed("Reference: a, positions 1 to 2\n\nd1: 1 matching, 0 possible\n  a + a")
    expect run_command("type - {each("example", "missing")}", input: "a AC 3")
      == refused(1, "line 1: a is printed as ending at 3, but ends at 2")
    expect run_command("type - -", input: "a AC 3")
      == refused(2, "FILE and SAMPLES can't both be -")
    expect run_command("type example missing") == refused(2, "\"missing\": no such file or folder")
    expect typed(alleles, "", "--reference four") == refused(2, "no row is named four")
    expect run_command("type example").exit_code == 2
  })
}

test "a mistake in the samples exits with 1, and nothing is printed before it" with scenarios {
  with_tool(() => {
    expect typed(alleles, "position 251 259.3\ndonor1 T -\n")
      == refused(1, "samples line 1: the reference has no position 259.3")
    expect typed(alleles, "position 251 257\ndonor1 T C\n\ndonor2 T C/N\n")
      == refused(1, "samples line 4: C/N isn't a call")
  })
}

test "a space in a sample's name can't hide a missing call" with scenarios {
  with_tool(() => {
    expect typed("ref AAG\nw   ACG\n", "position\t2\t3\ndonor1\tA\tG\ndonor A\tG\t\n")
      == refused(1, "samples line 3: the line has a tab, but only spaces between donor and A")
  })
}

test "a line that starts with # is a comment in FILE, but not in SAMPLES" with scenarios {
  with_tool(() => {
    genes = "# 1\u{a0}kb\nref AC\n"
    expect typed(genes, "position 1\n#1\u{a0}A\n")
      == refused(1, "samples line 2: the line has U+00A0 in place of an ordinary space")
  })
}
