// Runs `draw`.
import server/scenarios { run_command }
import ../main { printed, with_tool }

test "draw puts the chosen reference on top, at the chosen width" with scenarios {
  with_tool(() => {
    expect run_command("draw example -r two -w 8") == printed("""
      # A file with every part of the format.

               [=====] exon1
                 ^ site
                      [ exon 2
                10
                 |
      two    8 ACGCATAN 15
      ref    8 ...--..C 13
      one    8 ..T---.C 12
      three  8 ...--..C 13

               ====] exon 2
                  20
                   |
      two   16 GTGGCA 21
      ref   14 ...... 19
      one   13 .....- 17
      three 14 ..?... 19
      """)
    expect run_command("draw -", input: "a {"-".repeat(61)}")
      == printed("a    {"-".repeat(60)}\n\na    -")
    expect run_command("draw example --width 0").exit_code == 2
  })
}

test "draw gathers the comments at the top, and keeps a region on its columns" with scenarios {
  with_tool(() => {
    genes = """
      # first
             [====] exon
      a    8 ACG-TACG 14
      # second
      b    8 ..TC.N.- 14
      """
    expect run_command("draw - --reference b --width 4", input: genes) == printed("""
      # first
      # second

           [=== exon
            10
             |
      b  8 ACTC 11
      a  8 ..G- 10

           =] exon
      b 12 TNC- 14
      a 11 .A.G 14
      """)
  })
}

test "the start comes from the file's top row, and not from the reference" with scenarios {
  with_tool(() => {
    file = "ref  245 ACGTAC 250\nweak     ..T...\nown    1 ....-.\n"
    expect run_command("draw - --reference own", input: file) == printed("""
      own    1 ACGT-C 5
      ref  245 ....A. 250
      weak 245 ..T.A. 250
      """)
  })
}

test "a label with a ^ is drawn whole in every block" with scenarios {
  with_tool(() => {
    genes = "      [- Fy^a -]\nref ACGTACGTACGT\nw   .......A....\n"
    expect run_command("draw - --width 4", input: genes) == printed("""
               [= Fy^a
      ref  1 ACGT 4
      w    1 .... 4

             ==== Fy^a
      ref  5 ACGT 8
      w    5 ...A 8

             ===] Fy^a
             10
              |
      ref  9 ACGT 12
      w    9 .... 12
      """)
  })
}
