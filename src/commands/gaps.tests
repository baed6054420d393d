// Runs the commands on rows of only gaps, and on rows that differ only in their gaps.
import server/scenarios { run_command }
import ../main { printed, with_tool }

test "a wholly deleted gene may have the top row's counts, and has no positions" with scenarios {
  with_tool(() => {
    wrapped = "ref 245 ACGTAC 250\ndel 245 ------ 244\n\nref 251 GG 252\ndel 244 -- 244\n"
    expect run_command("diff -", input: wrapped) == printed("""
      Reference: ref, positions 245 to 252

      del: 0 substitutions, 0 insertions, 1 deletion, 0 matches
        deletion      245_252delACGTACGG
      """)

    file = "ref  245 ACGTAC 250\nweak     ..T...\ndel  245 ------ 244\n"
    expect run_command("draw - --reference del", input: file) == printed("""
      del      ------
      ref  245 ACGTAC 250
      weak 245 ACTTAC 250
      """)
  })
}

test "a row of only gaps doesn't take the top row's start as the reference" with scenarios {
  with_tool(() => {
    file = "ref 245 AC 246\ndel     --\n"
    expect run_command("diff - --reference del", input: file) == printed("""
      Reference: del, positions none

      ref: 0 substitutions, 1 insertion, 0 deletions, 0 matches
        insertion     -1_1insAC
      """)
    expect run_command("pick - --reference del", input: file) == printed("""
      Reference: del, positions none
      Picked: 1 position

      position  -1.1
      del       -
      ref       A
      """)
  })
}

test "rows that spell the same sequence with their gaps elsewhere are pointed out" with scenarios {
  with_tool(() => {
    file = "a CA-T\nb .-A.\nc ...."
    expect run_command("diff -", input: file) == printed("""
      Reference: a, positions 1 to 3

      b: 0 substitutions, 1 insertion, 1 deletion, 2 matches
        deletion      2delA
        insertion     2_3insA
        These cancel out: the two rows differ only in where their gaps are drawn.

      c: 0 substitutions, 0 insertions, 0 deletions, 3 matches
      """)
    expect run_command("pick -", input: file) == printed("""
      Reference: a, positions 1 to 3
      Picked: 1 position

      position  2
      a         A
      b         -
      c         A

      No position tells these apart:
        a and c

      These differ only in where their gaps are drawn:
        a and b
        b and c
      """)
  })
}

test "rows with unknown letters are never said to spell the same sequence" with scenarios {
  with_tool(() => {
    file = "ref NA-\nw {each("N-A", ".-A")}"
    expect run_command("diff -", input: file) == printed("""
      Reference: ref, positions 1 to 2

      w: 0 substitutions, 1 insertion, 1 deletion, 0 matches
        unknown       1?
        deletion      2delA
        insertion     2_3insA
      """)
    expect run_command("pick -", input: file) == printed("""
      Reference: ref, positions 1 to 2
      Picked: 1 position

      position  2
      ref       A
      w         -
      """)
  })
}
