// Puts together the whole of `type`'s answer.
import ./alignment { Alignment, Row }
import ./next_test
import ./report
import ./sheet { Sample }
import ./typing { Group }

fn group_name(group: Group, rows: [Row]) -> Text {
  names = group.rows.map(index => rows[index].name).join(" or ")
  if group.rows.size > 1 { "({names})" } else { names }
}

fn position_list(title: Str, columns: [Size], column_names: [Text]) -> Text {
  if columns.is_empty() { return "" }
  "  {title} {report.names_at(columns, column_names).join(", ")}"
}

fn typed_sample(rows: [Row], column_names: [Text], sample: Sample) -> Text {
  if sample.calls.is_empty() { return "{sample.name}: no calls\n" }
  grid = rows.map(row => row.cells)
  typed = typing.type_sample(grid, sample.calls)
  names = typed.groups.map(group => group_name(group, rows))
  matching = typed.pair_count(:matching)
  possible = typed.pair_count(:possible)

  var text = "{sample.name}: {matching.with_commas()} matching, {possible.with_commas()} possible\n"
  if matching + possible == 0 { text.add("  No pair fits. The nearest are:\n") }
  for verdict in typing.Verdict.all {
    for line in typed.lines {
      if line.verdict() != verdict { continue }
      failed = position_list("fails at", line.failed, column_names)
      unknown = position_list("unknown at", line.unknown, column_names)
      text.add("  {names[line.one]} + {names[line.other]}{failed}{unknown}\n")
    }
  }

  if matching + possible > 1 {
    text.add(match next_test.best_column(grid, typed.judged_pairs()) {
      some(column) => "  Test next: {column_names[column]}\n"
      none => "  No position tells these apart.\n"
    })
  }

  text
}

// Reads the samples' file, and refuses a mistake in it before anything is printed. One sample may
// have a line for every two rows, so each goes to `print` by itself, and isn't kept in memory.
pub fn print_answer<E>(alignment: Alignment, samples_file: [u8], print: fn(Str) fails E) {
  column_names = alignment.column_names()
  listed = sheet.read_sheet(samples_file, column_names)
  warnings = report.repeat_warnings(alignment, listed.columns, column_names)
  print(report.heading(alignment.reference()) + warnings)
  for sample in listed.samples {
    print("\n{typed_sample(alignment.rows, column_names, sample)}")
  }
}
