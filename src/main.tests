// These tests run the real main on a simulated machine.
import random { Rng }
import server/scenarios { CommandResult, run_command, write_file }
import ./testing/generator { nth_position }

const example = """
  # A file with every part of the format.
            10
          ..|....|..
          [exon1][==  exon 2
            ^ site
  ref   8 ACG--TACGT 15
  one   8 ..T..-.... 14
  two   8 ...CA..N.. 17
  three 8 .......... 15

           ==] exon 2
  ref   16 GGCA 19
  one   15 ...- 17
  two   18 .... 21
  three 16 ?... 19
  """

fn with_tool(scene: fn()) {
  files: [(Str, [u8])] = [("example", example)]
  scenarios.run(main, autostart: false, files: files, scene)
}

fn printed(text: Str) -> CommandResult { CommandResult { stdout: "{text}\n" } }

fn refused(exit_code: u8, reason: Str) -> CommandResult {
  CommandResult { exit_code, stderr: "genestack: {reason}\n" }
}

test "check lists the rows" with scenarios {
  with_tool(() => {
    expect run_command("check example") == printed("""
      4 rows of 14 columns. No printed count is wrong.

      row    positions  letters  unknown
      ref    8 to 19         12        0
      one    8 to 17         10        0
      two    8 to 21         14        1
      three  8 to 19         12        1
      """)
    expect run_command("check -", input: "a ANX?*R-").stdout
      .ends_with("1 to 6           6        5\n")
    expect run_command("check -", input: "a -").stdout.contains("a    none")
  })
}

test "diff lists each variant's differences, with their regions" with scenarios {
  with_tool(() => {
    expect run_command("diff example") == printed("""
      Reference: ref, positions 8 to 19

      one: 1 substitution, 0 insertions, 2 deletions, 9 matches
        substitution  10G>T  in exon1, site
        deletion      11delT  in exon1
        deletion      19delA

      two: 0 substitutions, 1 insertion, 0 deletions, 11 matches
        insertion     10_11insCA  in exon1
        unknown       13?  in exon 2

      three: 0 substitutions, 0 insertions, 0 deletions, 11 matches
        unknown       16?  in exon 2
      """)
  })
}

test "diff numbers by the chosen reference" with scenarios {
  with_tool(() => {
    expect run_command("diff -r b -", input: "a 5 A-CGT\nc .-..N\nb 1 -T.A.") == printed("""
      Reference: b, positions 1 to 4

      a: 1 substitution, 1 insertion, 1 deletion, 2 matches
        insertion     -1_1insA
        deletion      1delT
        substitution  3A>G

      c: 1 substitution, 1 insertion, 1 deletion, 1 match
        insertion     -1_1insA
        deletion      1delT
        substitution  3A>G
        unknown       4?
      """)
    expect run_command("diff example --reference four") == refused(2, "no row is named four")
  })
}

test "draw puts the chosen reference on top, at the chosen width" with scenarios {
  with_tool(() => {
    expect run_command("draw example -r two -w 8") == printed("""
      # A file with every part of the format.

               [=====] exon1
                 ^ site
                      [ exon 2
                10
                 |
      two    8 ACGCATAN 15
      ref    8 ...--..C 13
      one    8 ..T---.C 12
      three  8 ...--..C 13

               ====] exon 2
                  20
                   |
      two   16 GTGGCA 21
      ref   14 ...... 19
      one   13 .....- 17
      three 14 ..?... 19
      """)
    expect run_command("draw -", input: "a {"-".repeat(61)}")
      == printed("a    {"-".repeat(60)}\n\na    -")
    expect run_command("draw example --width 0").exit_code == 2
  })
}

test "pick shows each row at the picked positions, and the rows that are left alike"
    with scenarios {
  with_tool(() => {
    expect run_command("pick example") == printed("""
      Reference: ref, positions 8 to 19
      Picked: 2 positions

      position  10           10.1
      region    exon1, site  exon1
      ref       G            -
      one       T            -
      two       G            C
      three     G            -

      No position tells these apart:
        ref and three
      """)
    expect run_command("pick - -r b", input: "a A-T\nb 7 .C.") == printed("""
      Reference: b, positions 7 to 9
      Picked: 1 position

      position  8
      b         C
      a         -
      """)
    expect run_command("pick -", input: "a AC")
      == printed("Reference: a, positions 1 to 2\nPicked: 0 positions")
  })
}

test "rows that spell the same sequence with their gaps elsewhere are pointed out" with scenarios {
  with_tool(() => {
    file = "a CA-T\nb .-A.\nc ...."
    expect run_command("diff -", input: file) == printed("""
      Reference: a, positions 1 to 3

      b: 0 substitutions, 1 insertion, 1 deletion, 2 matches
        deletion      2delA
        insertion     2_3insA
        These cancel out: the two rows differ only in where their gaps are drawn.

      c: 0 substitutions, 0 insertions, 0 deletions, 3 matches
      """)
    expect run_command("pick -", input: file) == printed("""
      Reference: a, positions 1 to 3
      Picked: 1 position

      position  2
      a         A
      b         -
      c         A

      No position tells these apart:
        a and c

      These differ only in where their gaps are drawn:
        a and b
        b and c
      """)
  })
}

test "rows with unknown letters are never said to spell the same sequence" with scenarios {
  with_tool(() => {
    file = "ref NA-\nw {each("N-A", ".-A")}"
    expect run_command("diff -", input: file) == printed("""
      Reference: ref, positions 1 to 2

      w: 0 substitutions, 1 insertion, 1 deletion, 0 matches
        unknown       1?
        deletion      2delA
        insertion     2_3insA
      """)
    expect run_command("pick -", input: file) == printed("""
      Reference: ref, positions 1 to 2
      Picked: 1 position

      position  2
      ref       A
      w         -
      """)
  })
}

test "a bad file exits with 1, and a bad command with 2" with scenarios {
  with_tool(() => {
    expect run_command("check -", input: "a AC-T 4")
      == refused(1, "line 1: a is printed as ending at 4, but ends at 3")
    expect run_command("check missing") == refused(2, "\"missing\": no such file or folder")
    expect run_command(each("", "check", "nothing example")).exit_code == 2
  })
}

test "a row without counts is numbered from the top row's start" with scenarios {
  with_tool(() => {
    file = "ref  245 ACGTAC 250\nweak     ..T...\nnull     ....-.\n"
    expect run_command("diff - --reference weak", input: file) == printed("""
      Reference: weak, positions 245 to 250

      ref: 1 substitution, 0 insertions, 0 deletions, 5 matches
        substitution  247T>G

      null: 1 substitution, 0 insertions, 1 deletion, 4 matches
        substitution  247T>G
        deletion      249delA
      """)
  })
}

test "check lists a row from its own first count, or else from the top row's" with scenarios {
  with_tool(() => {
    file = """
      ref  245 ACGTAC 250
      weak     ..T... 250
      own    1 ....-. 5
      late     ------

      ref  251 GGCT 254
      weak 251 .... 254
      own      .... 9
      late     -.N. 247
      """
    expect run_command("check -", input: file) == printed("""
      4 rows of 10 columns. No printed count is wrong.

      row   positions   letters  unknown
      ref   245 to 254       10        0
      weak  245 to 254       10        0
      own   1 to 9            9        0
      late  245 to 247        3        1
      """)
  })
}

test "the start comes from the file's top row, and not from the reference" with scenarios {
  with_tool(() => {
    file = "ref  245 ACGTAC 250\nweak     ..T...\nown    1 ....-.\n"
    expect run_command("draw - --reference own", input: file) == printed("""
      own    1 ACGT-C 5
      ref  245 ....A. 250
      weak 245 ..T.A. 250
      """)
  })
}

test "a row takes the top row's start even if the top row begins with gaps" with scenarios {
  with_tool(() => {
    file = "ref  -3 --GTACGT 3\nlong    AC......\nweak    --....A.\n"
    expect run_command("pick - --reference long", input: file) == printed("""
      Reference: long, positions -3 to 5
      Picked: 2 positions

      position  -3  4
      long      A   G
      ref       -   G
      weak      -   A
      """)
  })
}

test "a wholly deleted gene may have the top row's counts, and has no positions" with scenarios {
  with_tool(() => {
    wrapped = "ref 245 ACGTAC 250\ndel 245 ------ 244\n\nref 251 GG 252\ndel 244 -- 244\n"
    expect run_command("diff -", input: wrapped) == printed("""
      Reference: ref, positions 245 to 252

      del: 0 substitutions, 0 insertions, 1 deletion, 0 matches
        deletion      245_252delACGTACGG
      """)

    file = "ref  245 ACGTAC 250\nweak     ..T...\ndel  245 ------ 244\n"
    expect run_command("draw - --reference del", input: file) == printed("""
      del      ------
      ref  245 ACGTAC 250
      weak 245 ACTTAC 250
      """)
  })
}

test "a row of only gaps doesn't take the top row's start as the reference" with scenarios {
  with_tool(() => {
    file = "ref 245 AC 246\ndel     --\n"
    expect run_command("diff - --reference del", input: file) == printed("""
      Reference: del, positions none

      ref: 0 substitutions, 1 insertion, 0 deletions, 0 matches
        insertion     -1_1insAC
      """)
    expect run_command("pick - --reference del", input: file) == printed("""
      Reference: del, positions none
      Picked: 1 position

      position  -1.1
      del       -
      ref       A
      """)
  })
}

test "a count that disagrees with the top row's start is refused at its line" with scenarios {
  with_tool(() => {
    top = "ref  245 ACGTAC 250\n"
    expect run_command("check -", input: "{top}null     ....-. 249\nweak     ..T... 6\n")
      == refused(1, "line 3: weak is printed as ending at 6, but ends at 250")
    expect run_command("check -", input: "{top}del  245 ------ 244\ngone 245 ------ 250\n")
      == refused(1, "line 3: gone is printed as ending at 250, but ends at 244")
  })
}

const alleles = """
  ref  245 ACGTGGTGAC CCCTT--GGC 262
  weak     .......... ..T..--...
  null     ......-... .....--...
  long     .......... .....AG...
  both     ......-... ..T..--...
  """

fn typed(genes: Str, calls: Str, options: Str = "") -> CommandResult {
  write_file("genes", genes)
  run_command("type genes - {options}", input: calls)
}

test "type lists the pairs that fit, or else the nearest" with scenarios {
  with_tool(() => {
    expect typed(alleles, "position 257 251\nd1 T T/-\nd2 A -\nd3 N ?") == printed("""
      Reference: ref, positions 245 to 262

      d1: 1 matching, 0 possible
        weak + both

      d2: 0 matching, 0 possible
        No pair fits. The nearest are:
        null + null  fails at 257
        null + both  fails at 257
        both + both  fails at 257

      d3: no calls
      """)
    expect typed(alleles, "position 251") == printed("Reference: ref, positions 245 to 262")
  })
}

test "a mistake in the samples exits with 1, and nothing is printed before it" with scenarios {
  with_tool(() => {
    expect typed(alleles, "position 251 259.3\ndonor1 T -\n")
      == refused(1, "samples line 1: the reference has no position 259.3")
    expect typed(alleles, "position 251 257\ndonor1 T C\n\ndonor2 T C/N\n")
      == refused(1, "samples line 4: C/N isn't a call")
  })
}

test "type checks FILE first, and either file may be standard input, but not both" with scenarios {
  with_tool(() => {
    write_file("calls", "position 2\nd1 C")
    expect run_command("type - calls", input: "a AC")
      == printed("Reference: a, positions 1 to 2\n\nd1: 1 matching, 0 possible\n  a + a")
    expect run_command("type - {each("example", "missing")}", input: "a AC 3")
      == refused(1, "line 1: a is printed as ending at 3, but ends at 2")
    expect run_command("type - -", input: "a AC 3")
      == refused(2, "FILE and SAMPLES can't both be -")
    expect run_command("type example missing") == refused(2, "\"missing\": no such file or folder")
    expect typed(alleles, "", "--reference four") == refused(2, "no row is named four")
    expect run_command("type example").exit_code == 2
  })
}

test "type lists both phases of two calls, which no position tells apart" with scenarios {
  with_tool(() => {
    calls = """
      position  251  257  259.1
      donor1    T/-  C    -
      donor2    -/t  Y    -/-
      donor3    T    C/C  A
      donor4    T    y    -/A
      """
    expect typed(alleles, calls) == printed("""
      Reference: ref, positions 245 to 262

      donor1: 1 matching, 0 possible
        ref + null

      donor2: 2 matching, 0 possible
        ref + both
        weak + null
        No position tells these apart.

      donor3: 1 matching, 0 possible
        long + long

      donor4: 1 matching, 0 possible
        weak + long
      """)
  })
}

test "type groups the rows that the called positions don't tell apart" with scenarios {
  with_tool(() => {
    calls = "position\t257\t251\n\n#12\tC\tT\nd2\t?\t-\nd3\tN\t?\nd4\tT/C\tn\n"
    expect typed(alleles, calls) == printed("""
      Reference: ref, positions 245 to 262

      #12: 3 matching, 0 possible
        (ref or long) + (ref or long)
        Test next: 259.1

      d2: 3 matching, 0 possible
        (null or both) + (null or both)
        Test next: 257

      d3: no calls

      d4: 6 matching, 0 possible
        (ref or null or long) + (weak or both)
        Test next: 251
      """)
  })
}

test "a pair with an unknown letter at a called position is only possible" with scenarios {
  with_tool(() => {
    genes = "ref  -2 ACGTAC\npart    .N.R..\nalt     .T....\nfar     .?.N.G\ncut     .-....\n"
    calls = "position 2 -1\nd1 T Y\nd2 T -\nd3 C/T C\nd4 ? A/T\n"
    expect typed(genes, calls) == printed("""
      Reference: ref, positions -2 to 4

      d1: 1 matching, 7 possible
        ref + alt
        ref + (part or far)  unknown at -1, 2
        (part or far) + (part or far)  unknown at -1, 2
        (part or far) + alt  unknown at -1, 2
        Test next: 4

      d2: 1 matching, 5 possible
        cut + cut
        (part or far) + (part or far)  unknown at -1, 2
        (part or far) + cut  unknown at -1, 2
        Test next: 4

      d3: 0 matching, 5 possible
        ref + (part or far)  unknown at -1, 2
        (part or far) + (part or far)  unknown at -1, 2
        Test next: 4

      d4: 0 matching, 5 possible
        (part or far) + (part or far)  unknown at -1
        (part or far) + alt  unknown at -1
        Test next: 4
      """)
  })
}

test "a deleted gene is judged as a second copy of its partner" with scenarios {
  with_tool(() => {
    genes = "RHD  1 ACGTAC 6\ndel    ------\nweak   ..T...\nshort  ..-...\n"
    calls = "position 3\nd1 G\nd2 K\nd3 -\nd4 G/-\n"
    expect typed(genes, calls) == printed("""
      Reference: RHD, positions 1 to 6

      d1: 2 matching, 0 possible
        RHD + RHD
        RHD + del
        No position tells these apart.

      d2: 1 matching, 0 possible
        RHD + weak

      d3: 3 matching, 0 possible
        del + del
        del + short
        short + short
        Test next: 1

      d4: 1 matching, 0 possible
        RHD + short
      """)
  })
}

test "a row with an unknown letter is never a deleted gene" with scenarios {
  with_tool(() => {
    expect typed("ref  ACGTA\npart --N--\ndel  -----", "position 1\nd1 A") == printed("""
      Reference: ref, positions 1 to 5

      d1: 2 matching, 0 possible
        ref + ref
        ref + del
        No position tells these apart.
      """)
  })
}

test "type takes its positions and its order of rows from the chosen reference" with scenarios {
  with_tool(() => {
    genes = "ref  9 AC--GT\nlong   ..TT..\nweak   G.--.C\npart   G.--.N\n"
    calls = "position 14 9 11\nd1 Y R T/-\nd2 T A G\nd3 G G T\nd4 A G -\n"
    expect typed(genes, calls, "--reference long") == printed("""
      Reference: long, positions 9 to 14

      d1: 1 matching, 1 possible
        long + weak
        long + part  unknown at 14
        No position tells these apart.

      d2: 0 matching, 0 possible
        No pair fits. The nearest are:
        long + long  fails at 11
        long + ref  fails at 11
        ref + ref  fails at 11

      d3: 0 matching, 0 possible
        No pair fits. The nearest are:
        part + part  fails at 11  unknown at 14

      d4: 0 matching, 1 possible
        part + part  unknown at 14
      """)
  })
}

test "the next test is the position that tells the most pairs apart" with scenarios {
  with_tool(() => {
    genes = "ref ACGT\na   T...\nb   ...A\nc   T..A\nd   .G.C\n"
    calls = "position 3\nd1 G\n"
    expect typed(genes, calls) == printed("""
      Reference: ref, positions 1 to 4

      d1: 15 matching, 0 possible
        (ref or a or b or c or d) + (ref or a or b or c or d)
        Test next: 4
      """)
  })
}

test "counts of pairs have commas from 1,000" with scenarios {
  with_tool(() => {
    genes = List.filled_by(90, row => "r{row} {if row < 45 { "A" } else { "N" }}\n").join("")
    expect typed(genes, "position 1\nd1 A").stdout.contains("d1: 1,035 matching, 3,060 possible\n")
  })
}

test "only --rightmost names a deletion at the last place in its repeat" with scenarios {
  with_tool(() => {
    genes = """
                  [= exon 7 =]
      A1     1055 GGAACCCGTGAG 1066
      first  1055 ....-....... 1065
      middle 1055 .....-...... 1065
      last   1055 ......-..... 1065
      """
    expect run_command("diff - --rightmost", input: genes) == printed("""
      Reference: A1, positions 1055 to 1066

      first: 0 substitutions, 0 insertions, 1 deletion, 11 matches
        deletion      1061delC  in exon 7  drawn as 1059delC

      middle: 0 substitutions, 0 insertions, 1 deletion, 11 matches
        deletion      1061delC  in exon 7  drawn as 1060delC

      last: 0 substitutions, 0 insertions, 1 deletion, 11 matches
        deletion      1061delC  in exon 7
      """)
    expect run_command("diff -", input: genes) == printed("""
      Reference: A1, positions 1055 to 1066

      first: 0 substitutions, 0 insertions, 1 deletion, 11 matches
        deletion      1059delC  in exon 7

      middle: 0 substitutions, 0 insertions, 1 deletion, 11 matches
        deletion      1060delC  in exon 7

      last: 0 substitutions, 0 insertions, 1 deletion, 11 matches
        deletion      1061delC  in exon 7
      """)
  })
}

test "a moved change has the letters of its new place, under any reference" with scenarios {
  with_tool(() => {
    genes = """
      ref   C--AGAGAT
      short .----....
      long  .AG......
      """
    expect run_command("diff - --rightmost", input: genes) == printed("""
      Reference: ref, positions 1 to 7

      short: 0 substitutions, 0 insertions, 1 deletion, 5 matches
        deletion      5_6delGA  drawn as 2_3delAG

      long: 0 substitutions, 1 insertion, 0 deletions, 7 matches
        insertion     6_7insGA  drawn as 1_2insAG
      """)
    expect run_command("diff - --rightmost --reference long", input: genes) == printed("""
      Reference: long, positions 1 to 9

      ref: 0 substitutions, 0 insertions, 1 deletion, 7 matches
        deletion      7_8delGA  drawn as 2_3delAG

      short: 0 substitutions, 0 insertions, 1 deletion, 5 matches
        deletion      5_8delGAGA  drawn as 2_5delAGAG
      """)
  })
}

test "a change moves across blocks, regions and gaps, and has its new place's regions"
    with scenarios {
  with_tool(() => {
    genes = """
                [====] exon 6
      ref   245 ACTT-T 249
      one   245 ..-.-. 248
      two   245 ..---. 247
      extra 245 ....T. 250

                [====] exon 7
      ref   250 --TGCA 253
      one   249 --.... 252
      two   248 --.... 251
      extra 251 --.... 254
      """
    expect run_command("diff - --rightmost", input: genes) == printed("""
      Reference: ref, positions 245 to 253

      one: 0 substitutions, 0 insertions, 1 deletion, 8 matches
        deletion      250delT  in exon 7  drawn as 247delT

      two: 0 substitutions, 0 insertions, 1 deletion, 7 matches
        deletion      249_250delTT  in exon 6, exon 7  drawn as 247_248delTT

      extra: 0 substitutions, 1 insertion, 0 deletions, 9 matches
        insertion     250_251insT  in exon 7  drawn as 248_249insT
      """)
  })
}

test "a change moves from before position 1, and as far as the last letter" with scenarios {
  with_tool(() => {
    genes = """
      ref   -2 -AAAC-GG 4
      front -2 --...-.. 3
      back  -2 -....--. 3
      more  -2 A....-.. 5
      tail  -2 -....G.. 5
      """
    expect run_command("diff - --rightmost", input: genes) == printed("""
      Reference: ref, positions -2 to 4

      front: 0 substitutions, 0 insertions, 1 deletion, 5 matches
        deletion      1delA  drawn as -2delA

      back: 0 substitutions, 0 insertions, 1 deletion, 5 matches
        deletion      4delG  drawn as 3delG

      more: 0 substitutions, 1 insertion, 0 deletions, 6 matches
        insertion     1_2insA  drawn as -3_-2insA

      tail: 0 substitutions, 1 insertion, 0 deletions, 6 matches
        insertion     4_5insG  drawn as 2_3insG
      """)
  })
}

test "moved lines keep their order among those that don't move" with scenarios {
  with_tool(() => {
    genes = """
      ref ACGTTTCA-GGCATCGA
      var .T.-....G....-..N
      """
    expect run_command("diff - --rightmost", input: genes) == printed("""
      Reference: ref, positions 1 to 16

      var: 1 substitution, 1 insertion, 2 deletions, 12 matches
        substitution  2C>T
        deletion      6delT  drawn as 4delT
        insertion     10_11insG  drawn as 8_9insG
        deletion      13delT
        unknown       16?
      """)
  })
}

test "a change doesn't move past another difference or an unknown letter" with scenarios {
  with_tool(() => {
    genes = "ref CAAAAT\nsub .-.G..\nunk .-.N..\ntwo .-.-.."
    expect run_command("diff - --rightmost", input: genes) == printed("""
      Reference: ref, positions 1 to 6

      sub: 1 substitution, 0 insertions, 1 deletion, 4 matches
        deletion      3delA  drawn as 2delA
        substitution  4A>G

      unk: 0 substitutions, 0 insertions, 1 deletion, 4 matches
        deletion      3delA  drawn as 2delA
        unknown       4?

      two: 0 substitutions, 0 insertions, 2 deletions, 4 matches
        deletion      4delA  drawn as 2delA
        deletion      5delA  drawn as 4delA
      """)
  })
}

test "the other commands refuse --rightmost" with scenarios {
  with_tool(() => {
    command = each("check example", "draw example", "pick example", "type example -")
    expect run_command("{command} --rightmost")
      == refused(2, "unknown option --rightmost (see --help)")
  })
}

const two_drawings = "ref ACCCGT\nx   A-CCGT\ny   ACC-GA\n"

test "type warns of a deletion that's drawn elsewhere in its repeat" with scenarios {
  with_tool(() => {
    expect typed(two_drawings, "position 4\nd1 C/-\n") == printed("""
      Reference: ref, positions 1 to 6
      Warning at 4: a change in this repeat is drawn elsewhere in x.

      d1: 2 matching, 0 possible
        (ref or x) + y
        Test next: 2
      """)
  })
}

test "type warns once at each listed position, from left to right" with scenarios {
  with_tool(() => {
    genes = """
      ref   C--AGAGA--TCCCCG
      early .AG.............
      late  ........GA......
      short .----...........
      end   ..............-.
      snp   ...........-.T..
      part  ...........-.N..
      """
    expect typed(genes, "position 11 9 7 6.1 5 2 1.2\nd1 C C T - G A -\n") == printed("""
      Reference: ref, positions 1 to 12
      Warning at 1.2: a change in this repeat is drawn elsewhere in late.
      Warning at 5: a change in this repeat is drawn elsewhere in short.
      Warning at 6.1: a change in this repeat is drawn elsewhere in early.
      Warning at 9: a change in this repeat is drawn elsewhere in end, snp, part.

      d1: 6 matching, 0 possible
        (ref or snp or part) + (ref or snp or part)
        Test next: 8
      """)
  })
}

test "an insertion against the chosen reference reaches none of its letters" with scenarios {
  with_tool(() => {
    genes = "A1  1055 GGAACCCGTGAG 1066\nA2  1055 ....-....... 1065\n"
    calls = "position\t1058.1\t1060\nd1 \t C/-\tC\t\n"
    expect typed(genes, calls, "--reference A2") == printed("""
      Reference: A2, positions 1055 to 1065

      d1: 1 matching, 0 possible
        A2 + A1
      """)
  })
}

// A made-up reference, and how many columns of gaps come before each letter and after the last.
type Gene { letters: Text, gaps: List<Int> }

// A row that lacks `size` of the letters from `at` on, or else has `added` there.
type Allele { name: Text, at: Int, size: Int, added: Text }

fn any_letters(edit rng: Rng, size: Int) -> Text {
  List.filled_by(size, _ => ["A", "A", "C"][rng.below(3)]).join("")
}

fn any_allele(edit rng: Rng, gene: Gene, name: Str) -> Allele {
  at = rng.below(gene.letters.size + 1)
  if rng.below(2) == 0 {
    return Allele { name, at, size: rng.below(min(3, gene.letters.size - at) + 1), added: "" }
  }

  Allele { name, at, size: 0, added: any_letters(edit rng, rng.below(gene.gaps[at] + 1)) }
}

fn Allele.line(self, gene: Gene) -> Text {
  var line = "{@name} "
  for at, gaps in gene.gaps {
    line.add((if at == @at { @added[..] } else { "" }).pad_end(gaps, '-'))
    if at < gene.letters.size {
      line.add(if @at <= at < @at + @size { "-" } else { gene.letters[at..at + 1] })
    }
  }

  line + "\n"
}

fn without(letters: Str, at: Int, size: Int) -> Text { "{letters[..at]}{letters[at + size..]}" }

// The other places where an assay could call the allele's gap, since the sequence is the same.
fn Allele.other_places(self, gene: Gene) -> List<Int> {
  sequence = "{gene.letters[..@at]}{@added}{gene.letters[@at + @size..]}"
  List
    .filled_by(gene.letters.size - @size + 1, at => Int(at))
    .filter(
      at => at != @at and without(sequence, at, @added.size) == without(gene.letters, at, @size)
    )
}

// Each position, from left to right, with the alleles that may be called there but aren't drawn so.
fn unsure_positions(gene: Gene, variants: [Allele]) -> Map<Text, List<Allele>> {
  var unsure = Map<Text, List<Allele>>()
  for at, gaps in gene.gaps {
    for gap in 1..=gaps {
      unsure["{nth_position(1, at)}.{gap}"] =
        variants.filter(allele => allele.added != "" and allele.other_places(gene).has(at))
    }

    if at == gene.letters.size { break }
    unsure["{at + 1}"] = variants.filter(allele => {
      not (allele.at <= at < allele.at + allele.size)
        and allele.other_places(gene).any(place => place <= at < place + allele.size)
    })
  }

  unsure
}

test "type warns wherever an assay could call a row's only gap, unless it's drawn there" (seed: u64)
    with scenarios {
  var rng = random.new(seed)
  letters = any_letters(edit rng, 1 + rng.below(9))
  gene = Gene { letters, gaps: List.filled_by(letters.size + 1, _ => Int(rng.below(3))) }
  variants = List.filled_by(6, index => any_allele(edit rng, gene, "v{index}"))
  var lines = variants.map(allele => allele.line(gene))
  lines.insert(rng.below(3), Allele { name: "ref", at: 0, size: 0, added: "" }.line(gene))

  unsure = unsure_positions(gene, variants)
  var listed = unsure.keys()
  rng.shuffle(edit listed)
  listed.truncate(1 + rng.below(listed.size))
  var expected = "Reference: ref, positions 1 to {letters.size}"
  for name, named in unsure {
    if named.is_empty() or not listed.has(name) { continue }
    rows = named.map(allele => allele.name).join(", ")
    expected.add("\nWarning at {name}: a change in this repeat is drawn elsewhere in {rows}.")
  }

  // A position counts even if no sample has a call there.
  calls = "position {listed.join(" ")}\nd1{" ?".repeat(listed.size)}"
  with_tool(() => {
    expect typed(lines.join(""), calls, "--reference ref") == printed("{expected}\n\nd1: no calls")
  })
}

test "pick keeps two drawings of one deletion, and warns of both" with scenarios {
  with_tool(() => {
    expect run_command("pick -", input: two_drawings) == printed("""
      Reference: ref, positions 1 to 6
      Picked: 2 positions
      Warning at 2: a change in this repeat is drawn elsewhere in y.
      Warning at 4: a change in this repeat is drawn elsewhere in x.

      position  2  4
      ref       C  C
      x         -  C
      y         C  -
      """)
  })
}

test "a space in a sample's name can't hide a missing call" with scenarios {
  with_tool(() => {
    expect typed("ref AAG\nw   ACG\n", "position\t2\t3\ndonor1\tA\tG\ndonor A\tG\t\n")
      == refused(1, "samples line 3: the line has a tab, but only spaces between donor and A")
  })
}

test "a ^ after a letter is part of a label, and any other marks a column" with scenarios {
  with_tool(() => {
    genes = "    [--] Fy^a\n        [Jk^b]^ site\n     ^ Di^a\nref ACGTACGTACGT\nw   .T.....A..T.\n"
    expect run_command("diff -", input: genes) == printed("""
      Reference: ref, positions 1 to 12

      w: 3 substitutions, 0 insertions, 0 deletions, 9 matches
        substitution  2C>T  in Fy^a, Di^a
        substitution  8T>A  in Jk^b
        substitution  11G>T  in site
      """)
    expect run_command("diff -", input: "    [--] Fy^a\nref ACGTACGTAC\nw   .T.....A..\n").stdout
      .ends_with("2C>T  in Fy^a\n  substitution  8T>A\n")
  })
}

test "a label with a ^ is drawn whole in every block" with scenarios {
  with_tool(() => {
    genes = "      [- Fy^a -]\nref ACGTACGTACGT\nw   .......A....\n"
    expect run_command("draw - --width 4", input: genes) == printed("""
               [= Fy^a
      ref  1 ACGT 4
      w    1 .... 4

             ==== Fy^a
      ref  5 ACGT 8
      w    5 ...A 8

             ===] Fy^a
             10
              |
      ref  9 ACGT 12
      w    9 .... 12
      """)
  })
}

test "a letter that's missing or doubled in the top row is blamed on that line" with scenarios {
  with_tool(() => {
    expect run_command("check -", input: "ref  245 ACGTA 250\nweak 245 ..T... 250\n")
      == refused(1, "line 1: ref is printed as ending at 250, but ends at 249")
    file = "ref  245 ACGTAC 250\nweak 245 ..T... 250\n\nref  251 GGGCT 254\nweak 251 .... 254\n"
    expect run_command("check -", input: file)
      == refused(1, "line 4: ref is printed as ending at 254, but ends at 255")
  })
}
