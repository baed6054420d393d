import cli
import io
import system
import ./join
import ./report

// Compares gene variants that are aligned in stacked blocks. A FILE of - is standard input.
type Command =
  | check(file: cli.FileOrDash)  // check the printed counts, and list the rows

Command is cli.Cli

const invalid_file: u8 = 1
const cannot_run: u8 = 2

fn main() -> u8 {
  command = cli.read<Command>("genestack") catch e { return cli.report(e) }
  :check(file) = command
  contents = io.reader_or_stdin(file.path()).read_all() catch e {
    return io.report(cannot_run, "genestack: {e}")
  }

  alignment = join.read_alignment(contents) catch e {
    reason = system.unquoted_line(e.reason)
    return io.report(invalid_file, "genestack: line {e.line_number}: {reason}")
  }

  io.write_stdout(report.summary(alignment)) catch e {
    return io.report(cannot_run, "genestack: the output is incomplete: {e}")
  }

  0
}
