import cli
import io
import system
import ./alignment { Alignment }
import ./draw
import ./join
import ./report

// Compares gene variants that are aligned in stacked blocks. A FILE of - is standard input.
type Command =
  | check(file: cli.FileOrDash)            // check the printed counts, and list the rows
  | diff(file: cli.FileOrDash, Comparing)  // list each variant's differences from the reference
  | draw(file: cli.FileOrDash, Drawing)    // draw the blocks again
  | pick(file: cli.FileOrDash, Comparing)  // pick a few positions that tell the variants apart

data Comparing {
  reference: Text?,  // the row that gives the positions, in place of the top one
}

data Drawing {
  reference: Text?,        // the row to put on top
  width: draw.Width = 60,  // how many columns a block has
}

Command is cli.Cli
Comparing is cli.Cli { reference as "-r --reference NAME" }
Drawing is cli.Cli { reference as "-r --reference NAME", width as "-w --width N" }

type Failure { exit_code: u8, message: LogLine }

const invalid_file: u8 = 1
const cannot_run: u8 = 2

fn load(path: Path?, reference: Text?) -> Alignment {
  contents = io.reader_or_stdin(path).read_all() catch e {
    fail Failure { exit_code: cannot_run, message: "genestack: {e}" }
  }

  var alignment = join.read_alignment(contents) catch e {
    reason = system.unquoted_line(e.reason)
    fail Failure { exit_code: invalid_file, message: "genestack: line {e.line_number}: {reason}" }
  }

  if reference is some(name) and not alignment.change_reference(name) {
    fail Failure { exit_code: cannot_run, message: "genestack: no row is named {name}" }
  }

  alignment
}

fn answer(command: Command) -> Text {
  match command {
    :check(file) => report.summary(load(file.path(), none))
    :diff(file, options) => report.all_differences(load(file.path(), options.reference))
    :draw(file, options) => draw.draw(load(file.path(), options.reference), options.width)
    :pick(file, options) => report.picked_positions(load(file.path(), options.reference))
  }
}

fn main() -> u8 {
  command = cli.read<Command>("genestack") catch e { return cli.report(e) }
  output = answer(command) catch e { return io.report(e.exit_code, e.message) }
  io.write_stdout(output) catch e {
    return io.report(cannot_run, "genestack: the output is incomplete: {e}")
  }

  0
}
