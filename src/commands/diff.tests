// Runs `diff`.
import server/scenarios { run_command }
import ../main { printed, refused, with_tool }

test "diff lists each variant's differences, with their regions" with scenarios {
  with_tool(() => {
    expect run_command("diff example") == printed("""
      Reference: ref, positions 8 to 19

      one: 1 substitution, 0 insertions, 2 deletions, 9 matches
        substitution  10G>T  in exon1, site
        deletion      11delT  in exon1
        deletion      19delA

      two: 0 substitutions, 1 insertion, 0 deletions, 11 matches
        insertion     10_11insCA  in exon1
        unknown       13?  in exon 2

      three: 0 substitutions, 0 insertions, 0 deletions, 11 matches
        unknown       16?  in exon 2
      """)
  })
}

test "diff numbers by the chosen reference" with scenarios {
  with_tool(() => {
    expect run_command("diff -r b -", input: "a 5 A-CGT\nc .-..N\nb 1 -T.A.") == printed("""
      Reference: b, positions 1 to 4

      a: 1 substitution, 1 insertion, 1 deletion, 2 matches
        insertion     -1_1insA
        deletion      1delT
        substitution  3A>G

      c: 1 substitution, 1 insertion, 1 deletion, 1 match
        insertion     -1_1insA
        deletion      1delT
        substitution  3A>G
        unknown       4?
      """)
    expect run_command("diff example --reference four") == refused(2, "no row is named four")
  })
}

test "a row without counts is numbered from the top row's start" with scenarios {
  with_tool(() => {
    file = "ref  245 ACGTAC 250\nweak     ..T...\nnull     ....-.\n"
    expect run_command("diff - --reference weak", input: file) == printed("""
      Reference: weak, positions 245 to 250

      ref: 1 substitution, 0 insertions, 0 deletions, 5 matches
        substitution  247T>G

      null: 1 substitution, 0 insertions, 1 deletion, 4 matches
        substitution  247T>G
        deletion      249delA
      """)
  })
}

test "a region is named without its filler, and with any dash of its own" with scenarios {
  with_tool(() => {
    genes = """
             [-35 box][-7-][--exon 1--
      ref -9 TTGACAGCTAGCTCAGTCCTAGGTA 16
      w      .A.......G.....N.......C.

             ---] exon 1
                 [ RhD- ]
      ref 17 TAATGCTAGCAA 28
      w      -......C....
      """
    expect run_command("diff -", input: genes) == printed("""
      Reference: ref, positions -9 to 28

      w: 4 substitutions, 0 insertions, 1 deletion, 31 matches
        substitution  -8T>A  in -35 box
        substitution  1A>G  in 7
        unknown       7?  in exon 1
        substitution  15T>C  in exon 1
        deletion      17delT  in exon 1
        substitution  24A>C  in RhD-
      """)
  })
}

test "a ^ after a letter is part of a label, and any other marks a column" with scenarios {
  with_tool(() => {
    genes = "    [--] Fy^a\n        [Jk^b]^ site\n     ^ Di^a\nref ACGTACGTACGT\nw   .T.....A..T.\n"
    expect run_command("diff -", input: genes) == printed("""
      Reference: ref, positions 1 to 12

      w: 3 substitutions, 0 insertions, 0 deletions, 9 matches
        substitution  2C>T  in Fy^a, Di^a
        substitution  8T>A  in Jk^b
        substitution  11G>T  in site
      """)
    expect run_command("diff -", input: "    [--] Fy^a\nref ACGTACGTAC\nw   .T.....A..\n").stdout
      .ends_with("2C>T  in Fy^a\n  substitution  8T>A\n")
  })
}
