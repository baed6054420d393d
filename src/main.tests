// Runs the real main on a simulated machine, for the tests in commands/ and models/.
import server/scenarios { CommandResult, run_command, write_file }

const example = """
  # A file with every part of the format.
            10
          ..|....|..
          [exon1][==  exon 2
            ^ site
  ref   8 ACG--TACGT 15
  one   8 ..T..-.... 14
  two   8 ...CA..N.. 17
  three 8 .......... 15

           ==] exon 2
  ref   16 GGCA 19
  one   15 ...- 17
  two   18 .... 21
  three 16 ?... 19
  """

// The machine starts with one file, which is named example.
pub fn with_tool(scene: fn()) {
  files: [(Str, [u8])] = [("example", example)]
  scenarios.run(main, autostart: false, files: files, scene)
}

pub fn printed(text: Str) -> CommandResult { CommandResult { stdout: "{text}\n" } }

pub fn refused(exit_code: u8, reason: Str) -> CommandResult {
  CommandResult { exit_code, stderr: "genestack: {reason}\n" }
}

// Runs `type`, with the samples on standard input.
pub fn typed(genes: Str, calls: Str, options: Str = "") -> CommandResult {
  write_file("genes", genes)
  run_command("type genes - {options}", input: calls)
}

test "a bad file exits with 1, and a bad command with 2" with scenarios {
  with_tool(() => {
    expect run_command("check -", input: "a AC-T 4")
      == refused(1, "line 1: a is printed as ending at 4, but ends at 3")
    expect run_command("check missing") == refused(2, "\"missing\": no such file or folder")
    expect run_command(each("", "check", "nothing example")).exit_code == 2
  })
}
