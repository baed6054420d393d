import cli
import io
import system
import ./alignment { Alignment }
import ./alignment_file
import ./draw
import ./report
import ./text_file { InvalidFile }
import ./typing_report

// Compares gene variants that are aligned in stacked blocks. A file of - is standard input.
type Command =
  | check(file: cli.FileOrDash)  // check the printed counts, and list the rows
  | diff(file: cli.FileOrDash, Listing)  // list each variant's differences from the reference
  | draw(file: cli.FileOrDash, Drawing)  // draw the blocks again
  | pick(file: cli.FileOrDash, Comparing)  // pick a few positions that tell the variants apart
  | type(file: cli.FileOrDash, samples: cli.FileOrDash, Comparing)  // list the pairs that fit calls

data Comparing {
  reference: Text?,  // the row that gives the positions, in place of the top one
}

data Listing {
  reference: Text?,  // the row that gives the positions, in place of the top one
  rightmost: Bool,   // name an insertion or a deletion in a repeat at its last place
}

data Drawing {
  reference: Text?,        // the row to put on top
  width: draw.Width = 60,  // how many columns a block has
}

Command is cli.Cli
Comparing is cli.Cli { reference as "-r --reference NAME" }
Listing is cli.Cli { reference as "-r --reference NAME" }
Drawing is cli.Cli { reference as "-r --reference NAME", width as "-w --width N" }

type Failure { exit_code: u8, message: LogLine }

const invalid_file: u8 = 1
const cannot_run: u8 = 2

// `place` is what the message calls a line of this file.
fn failure_at(place: LogLine, mistake: InvalidFile) -> Failure {
  reason = system.unquoted_line(mistake.reason)
  Failure { exit_code: invalid_file, message: "genestack: {place} {mistake.line_number}: {reason}" }
}

fn read_file(path: Path?) -> List<u8> {
  io.reader_or_stdin(path).read_all() catch e {
    fail Failure { exit_code: cannot_run, message: "genestack: {e}" }
  }
}

fn print(text: Str) {
  io.write_stdout(text) catch e {
    fail Failure { exit_code: cannot_run, message: "genestack: the output is incomplete: {e}" }
  }
}

fn load(path: Path?, reference: Text?) -> Alignment {
  contents = read_file(path)
  var alignment = alignment_file.read_alignment(contents) catch e { fail failure_at("line", e) }
  if reference is some(name) and not alignment.change_reference(name) {
    fail Failure { exit_code: cannot_run, message: "genestack: no row is named {name}" }
  }

  alignment
}

fn type_samples(path: Path?, samples_path: Path?, reference: Text?) {
  if path is none and samples_path is none {
    fail Failure { exit_code: cannot_run, message: "genestack: FILE and SAMPLES can't both be -" }
  }

  alignment = load(path, reference)
  contents = read_file(samples_path)
  typing_report.print_answer(alignment, contents, text => print(text)) catch InvalidFile(e) {
    fail failure_at("samples line", e)
  }
}

fn run(command: Command) {
  match command {
    :check(file) => print(report.summary(load(file.path(), none)))
    :diff(file, options) =>
      print(report.all_differences(load(file.path(), options.reference), options.rightmost))
    :draw(file, options) => print(draw.draw(load(file.path(), options.reference), options.width))
    :pick(file, options) => print(report.picked_positions(load(file.path(), options.reference)))
    :type(file, samples, options) => type_samples(file.path(), samples.path(), options.reference)
  }
}

fn main() -> u8 {
  command = cli.read<Command>("genestack") catch e { return cli.report(e) }
  run(command) catch e { return io.report(e.exit_code, e.message) }
  0
}
