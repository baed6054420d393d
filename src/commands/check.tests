// Runs `check`, and shows which counts it accepts and which line it blames.
import server/scenarios { run_command }
import ../main { printed, refused, with_tool }

test "check lists the rows" with scenarios {
  with_tool(() => {
    expect run_command("check example") == printed("""
      4 rows of 14 columns. No printed count is wrong.

      row    positions  letters  unknown
      ref    8 to 19         12        0
      one    8 to 17         10        0
      two    8 to 21         14        1
      three  8 to 19         12        1
      """)
    expect run_command("check -", input: "a ANX?*R-").stdout
      .ends_with("1 to 6           6        5\n")
    expect run_command("check -", input: "a -").stdout.contains("a    none")
  })
}

test "check lists a row from its own first count, or else from the top row's" with scenarios {
  with_tool(() => {
    file = """
      ref  245 ACGTAC 250
      weak     ..T... 250
      own    1 ....-. 5
      late     ------

      ref  251 GGCT 254
      weak 251 .... 254
      own      .... 9
      late     -.N. 247
      """
    expect run_command("check -", input: file) == printed("""
      4 rows of 10 columns. No printed count is wrong.

      row   positions   letters  unknown
      ref   245 to 254       10        0
      weak  245 to 254       10        0
      own   1 to 9            9        0
      late  245 to 247        3        1
      """)
  })
}

test "a count that disagrees with the top row's start is refused at its line" with scenarios {
  with_tool(() => {
    top = "ref  245 ACGTAC 250\n"
    expect run_command("check -", input: "{top}null     ....-. 249\nweak     ..T... 6\n")
      == refused(1, "line 3: weak is printed as ending at 6, but ends at 250")
    expect run_command("check -", input: "{top}del  245 ------ 244\ngone 245 ------ 250\n")
      == refused(1, "line 3: gone is printed as ending at 250, but ends at 244")
  })
}

test "a wrong number on a ruler is refused at its line" with scenarios {
  with_tool(() => {
    genes = "           250\nref 245 ACG-TACG 251\n"
    expect run_command("check -", input: genes)
      == refused(1, "line 1: the ruler's 250 is at the top row's position 249")
  })
}

test "a letter that's missing or doubled in the top row is blamed on that line" with scenarios {
  with_tool(() => {
    expect run_command("check -", input: "ref  245 ACGTA 250\nweak 245 ..T... 250\n")
      == refused(1, "line 1: ref is printed as ending at 250, but ends at 249")
    file = "ref  245 ACGTAC 250\nweak 245 ..T... 250\n\nref  251 GGGCT 254\nweak 251 .... 254\n"
    expect run_command("check -", input: file)
      == refused(1, "line 4: ref is printed as ending at 254, but ends at 255")
  })
}

test "a top line of gaps over a wider row is blamed by a later block's start" with scenarios {
  with_tool(() => {
    genes = "ref --- 250\nw   ACGT\n\nref 245 AC 246\nw       ..\n"
    expect run_command("check -", input: genes)
      == refused(1, "line 1: ref is printed as ending at 250, but ends at 244")
  })
}
