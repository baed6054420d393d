// Runs `pick`.
import server/scenarios { run_command }
import ../main { printed, with_tool }

test "pick shows each row at the picked positions, and the rows that are left alike"
    with scenarios {
  with_tool(() => {
    expect run_command("pick example") == printed("""
      Reference: ref, positions 8 to 19
      Picked: 2 positions

      position  10           10.1
      region    exon1, site  exon1
      ref       G            -
      one       T            -
      two       G            C
      three     G            -

      No position tells these apart:
        ref and three
      """)
    expect run_command("pick - -r b", input: "a A-T\nb 7 .C.") == printed("""
      Reference: b, positions 7 to 9
      Picked: 1 position

      position  8
      b         C
      a         -
      """)
    expect run_command("pick -", input: "a AC")
      == printed("Reference: a, positions 1 to 2\nPicked: 0 positions")
  })
}

test "pick lists the rows that are alike before those that differ only in their gaps"
    with scenarios {
  with_tool(() => {
    genes = "    [-] ex\nref CA-TG\nb   .-A..\nc   ....N\nd   ....A\n"
    expect run_command("pick -", input: genes) == printed("""
      Reference: ref, positions 1 to 4
      Picked: 2 positions

      position  2   4
      region    ex
      ref       A   G
      b         -   G
      c         A   N
      d         A   A

      No position tells these apart:
        ref and c
        c and d

      These differ only in where their gaps are drawn:
        ref and b
      """)
  })
}

test "a row takes the top row's start even if the top row begins with gaps" with scenarios {
  with_tool(() => {
    file = "ref  -3 --GTACGT 3\nlong    AC......\nweak    --....A.\n"
    expect run_command("pick - --reference long", input: file) == printed("""
      Reference: long, positions -3 to 5
      Picked: 2 positions

      position  -3  4
      long      A   G
      ref       -   G
      weak      -   A
      """)
  })
}
