// Redraws a gap a column at a time, for the models of `diff --rightmost` and of the warnings.
import ../testing/generator { Sequence }

pub type Shape = same | changed | inserted | deleted | unclear

pub fn shape_of(top: u8, below: u8) -> Shape {
  if top == '-' { return :inserted }
  if below == '-' { return :deleted }
  if not "ACGT".has(top) or not "ACGT".has(below) { return :unclear }
  if top == below { :same } else { :changed }
}

// Two rows without the columns where both have a gap.
pub data Drawing { top: List<u8>, below: List<u8> }

pub fn used_columns(top: Sequence, variant: Sequence) -> List<Int> {
  List
    .filled_by(top.symbols.size, column => Int(column))
    .filter(column => top.symbols[column] != '-' or variant.symbols[column] != '-')
}

pub fn Drawing.new(top: Sequence, variant: Sequence) -> Drawing {
  used = used_columns(top, variant)
  Drawing {
    top: used.map(column => top.symbols[column]),
    below: used.map(column => variant.symbols[column]),
  }
}

// Redraws the gap in `first..=last` one column to the right, if both rows then spell what they did
// and it has only passed a match.
pub fn Drawing.slide(edit self, first: Int, last: Int) -> Bool {
  if last + 1 == @top.size or shape_of(@top[last + 1], @below[last + 1]) is not :same {
    return false
  }

  if @top[first] == '-' and @below[first] == @top[last + 1] {
    @top.swap(first, last + 1)
  } else if @below[first] == '-' and @top[first] == @below[last + 1] {
    @below.swap(first, last + 1)
  } else {
    return false
  }

  true
}
