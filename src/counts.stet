// Checks the counts that are printed beside a row's lines, and finds where the row starts.
import ./blocks { RowLine }
import ./numbering { Start, counted, position }
import ./text_file { InvalidFile }

// One of a row's lines, and how many letters it stands for. That's all that its counts depend on.
pub data CountedLine { line: read RowLine, letters: Size }

pub spec fn letters_in(lines: [CountedLine]) -> Int {
  claim result >= 0

  lines.sum(each => each.letters)
}

// Where a row's counts start from, if the one on the left of its first letter is believed.
pub spec fn printed_start(lines: [CountedLine], default_start: Int) -> Int {
  index = lines.find_where(each => each.letters > 0) else return default_start
  lines[index].line.left_count else default_start
}

// Whether the counts on a line are right, if it has `own` letters after `earlier` of its row's.
pub spec fn has_right_counts(line: RowLine, start: Int, earlier: Int, own: Int) -> Bool {
  next = counted(start, earlier + 1)
  last = counted(start, earlier + own)
  is_before_row = earlier + own == 0
  (line.left_count is not some(left)
      or left == next
      or (own == 0 and left == last)
      or (is_before_row and left == 0))
    and (line.right_count is not some(right) or right == last or (is_before_row and right == 0))
}

// Whether a row's line at this index has a count that's wrong, or that no row can start at.
pub spec fn is_at_fault(lines: [CountedLine], default_start: Int, index: Int) -> Bool {
  if not (0 <= index < lines.size) { return false }
  start = printed_start(lines, default_start)
  if not numbering.is_start(start) { return lines.find_where(each => each.letters > 0) == index }
  not has_right_counts(lines[index].line, start, letters_in(lines[..index]), lines[index].letters)
}

// Whether a refusal names one of the row's lines that's at fault.
pub spec fn blames(refused: InvalidFile, lines: [CountedLine], default_start: Int) -> Bool {
  any index, each in lines {
    is_at_fault(lines, default_start, index) and each.line.line_number == refused.line_number
  }
}

// The mistake in a line that has `added` letters, and comes after `before` of its row's.
fn wrong_count(line: RowLine, start: Start, before: Size, added: Size) -> InvalidFile? {
  claim (result is none) == has_right_counts(line, start, before, added)
  claim if result is some(refused) { refused.line_number == line.line_number }

  first = position(start, before + 1)
  last = position(start, before + added)

  // Other programs mark a line of gaps with the row's last position on both sides, or with 0 if
  // the row hasn't begun.
  stand_in = if before + added == 0 { 0 } else { last }
  if line.left_count is some(count) and count != first {
    if added > 0 or (count != last and count != stand_in) {
      return line.blame("{line.name} is printed as starting at {count}, but starts at {first}")
    }
  }

  if line.right_count is some(count) and count != last and count != stand_in {
    return line.blame("{line.name} is printed as ending at {count}, but ends at {last}")
  }

  none
}

// Where a row starts, and a refusal for each of its lines that's at fault, from the top down.
pub data Counts { start: Start, mistakes: List<InvalidFile> }

// The count on the left of a row's first letter says where its numbering starts. If no row can
// start there, the other counts have nothing to be compared with, so that's the only mistake.
pub fn check_counts(lines: [CountedLine], default_start: Start) -> Counts {
  claim if result.mistakes.is_empty() { result.start == printed_start(lines, default_start) }
  claim every refused in result.mistakes { blames(refused, lines, default_start) }
  claim every index, each in lines {
    if is_at_fault(lines, default_start, index) {
      any refused in result.mistakes { refused.line_number == each.line.line_number }
    }
  }

  var start = default_start
  if lines.first_where(each => each.letters > 0) is some(first)
      and first.line.left_count is some(count) {
    start = Start.of(count) else return Counts {
      start,
      mistakes: [first.line.blame("a row can't start at position {count}")],
    }
  }

  var mistakes = List<InvalidFile>(), before: Size = 0
  for index, each in lines {
    invariant before == letters_in(lines[..index])
    invariant every done in 0..index {
      if is_at_fault(lines, default_start, done) {
        any refused in mistakes { refused.line_number == lines[done].line.line_number }
      }
    }

    if wrong_count(each.line, start, before, each.letters) is some(wrong) { mistakes.push(wrong) }
    before += each.letters
  }

  Counts { start, mistakes }
}
