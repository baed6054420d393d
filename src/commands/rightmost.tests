// Runs `diff --rightmost`.
import server/scenarios { run_command }
import ../main { printed, refused, with_tool }

test "only --rightmost names a deletion at the last place in its repeat" with scenarios {
  with_tool(() => {
    genes = """
                  [= exon 7 =]
      A1     1055 GGAACCCGTGAG 1066
      first  1055 ....-....... 1065
      middle 1055 .....-...... 1065
      last   1055 ......-..... 1065
      """
    expect run_command("diff - --rightmost", input: genes) == printed("""
      Reference: A1, positions 1055 to 1066

      first: 0 substitutions, 0 insertions, 1 deletion, 11 matches
        deletion      1061delC  in exon 7  drawn as 1059delC

      middle: 0 substitutions, 0 insertions, 1 deletion, 11 matches
        deletion      1061delC  in exon 7  drawn as 1060delC

      last: 0 substitutions, 0 insertions, 1 deletion, 11 matches
        deletion      1061delC  in exon 7
      """)
    expect run_command("diff -", input: genes) == printed("""
      Reference: A1, positions 1055 to 1066

      first: 0 substitutions, 0 insertions, 1 deletion, 11 matches
        deletion      1059delC  in exon 7

      middle: 0 substitutions, 0 insertions, 1 deletion, 11 matches
        deletion      1060delC  in exon 7

      last: 0 substitutions, 0 insertions, 1 deletion, 11 matches
        deletion      1061delC  in exon 7
      """)
  })
}

test "a moved change has the letters of its new place, under any reference" with scenarios {
  with_tool(() => {
    genes = """
      ref   C--AGAGAT
      short .----....
      long  .AG......
      """
    expect run_command("diff - --rightmost", input: genes) == printed("""
      Reference: ref, positions 1 to 7

      short: 0 substitutions, 0 insertions, 1 deletion, 5 matches
        deletion      5_6delGA  drawn as 2_3delAG

      long: 0 substitutions, 1 insertion, 0 deletions, 7 matches
        insertion     6_7insGA  drawn as 1_2insAG
      """)
    expect run_command("diff - --rightmost --reference long", input: genes) == printed("""
      Reference: long, positions 1 to 9

      ref: 0 substitutions, 0 insertions, 1 deletion, 7 matches
        deletion      7_8delGA  drawn as 2_3delAG

      short: 0 substitutions, 0 insertions, 1 deletion, 5 matches
        deletion      5_8delGAGA  drawn as 2_5delAGAG
      """)
  })
}

test "a change moves across blocks, regions and gaps, and has its new place's regions"
    with scenarios {
  with_tool(() => {
    genes = """
                [====] exon 6
      ref   245 ACTT-T 249
      one   245 ..-.-. 248
      two   245 ..---. 247
      extra 245 ....T. 250

                [====] exon 7
      ref   250 --TGCA 253
      one   249 --.... 252
      two   248 --.... 251
      extra 251 --.... 254
      """
    expect run_command("diff - --rightmost", input: genes) == printed("""
      Reference: ref, positions 245 to 253

      one: 0 substitutions, 0 insertions, 1 deletion, 8 matches
        deletion      250delT  in exon 7  drawn as 247delT

      two: 0 substitutions, 0 insertions, 1 deletion, 7 matches
        deletion      249_250delTT  in exon 6, exon 7  drawn as 247_248delTT

      extra: 0 substitutions, 1 insertion, 0 deletions, 9 matches
        insertion     250_251insT  in exon 7  drawn as 248_249insT
      """)
  })
}

test "a change moves from before position 1, and as far as the last letter" with scenarios {
  with_tool(() => {
    genes = """
      ref   -2 -AAAC-GG 4
      front -2 --...-.. 3
      back  -2 -....--. 3
      more  -2 A....-.. 5
      tail  -2 -....G.. 5
      """
    expect run_command("diff - --rightmost", input: genes) == printed("""
      Reference: ref, positions -2 to 4

      front: 0 substitutions, 0 insertions, 1 deletion, 5 matches
        deletion      1delA  drawn as -2delA

      back: 0 substitutions, 0 insertions, 1 deletion, 5 matches
        deletion      4delG  drawn as 3delG

      more: 0 substitutions, 1 insertion, 0 deletions, 6 matches
        insertion     1_2insA  drawn as -3_-2insA

      tail: 0 substitutions, 1 insertion, 0 deletions, 6 matches
        insertion     4_5insG  drawn as 2_3insG
      """)
  })
}

test "moved lines keep their order among those that don't move" with scenarios {
  with_tool(() => {
    genes = """
      ref ACGTTTCA-GGCATCGA
      var .T.-....G....-..N
      """
    expect run_command("diff - --rightmost", input: genes) == printed("""
      Reference: ref, positions 1 to 16

      var: 1 substitution, 1 insertion, 2 deletions, 12 matches
        substitution  2C>T
        deletion      6delT  drawn as 4delT
        insertion     10_11insG  drawn as 8_9insG
        deletion      13delT
        unknown       16?
      """)
  })
}

test "a change doesn't move past another difference or an unknown letter" with scenarios {
  with_tool(() => {
    genes = "ref CAAAAT\nsub .-.G..\nunk .-.N..\ntwo .-.-.."
    expect run_command("diff - --rightmost", input: genes) == printed("""
      Reference: ref, positions 1 to 6

      sub: 1 substitution, 0 insertions, 1 deletion, 4 matches
        deletion      3delA  drawn as 2delA
        substitution  4A>G

      unk: 0 substitutions, 0 insertions, 1 deletion, 4 matches
        deletion      3delA  drawn as 2delA
        unknown       4?

      two: 0 substitutions, 0 insertions, 2 deletions, 4 matches
        deletion      4delA  drawn as 2delA
        deletion      5delA  drawn as 4delA
      """)
  })
}

test "each change stops at the next difference, wherever that is now named" with scenarios {
  with_tool(() => {
    genes = "ref GTTTTTA\na   .--.-..\nb   .-..N..\nc   .-...C.\n"
    expect run_command("diff - --rightmost", input: genes) == printed("""
      Reference: ref, positions 1 to 7

      a: 0 substitutions, 0 insertions, 2 deletions, 4 matches
        deletion      4_5delTT  drawn as 2_3delTT
        deletion      6delT  drawn as 5delT

      b: 0 substitutions, 0 insertions, 1 deletion, 5 matches
        deletion      4delT  drawn as 2delT
        unknown       5?

      c: 1 substitution, 0 insertions, 1 deletion, 5 matches
        deletion      5delT  drawn as 2delT
        substitution  6T>C
      """)
  })
}

test "the other commands refuse --rightmost" with scenarios {
  with_tool(() => {
    command = each("check example", "draw example", "pick example", "type example -")
    expect run_command("{command} --rightmost")
      == refused(2, "unknown option --rightmost (see --help)")
  })
}
