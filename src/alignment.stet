// The joined rows, with every dot spelled out. Nothing here depends on how a file was wrapped.
import ./cells { Cell }
import ./numbering { Start }

pub data Row { name: Text, start: Start, cells: List<Cell> }

// A labeled run of columns, including both ends. Columns don't depend on which row is on top.
pub data Region { first: Size, last: Size, label: Text } where first <= last

pub fn Region.overlaps(self, first: Size, end: Size) -> Bool { @first < end and first <= @last }

// The top row is the reference.
pub data Alignment { comments: List<Text>, rows: List<Row>, regions: List<Region> }
  where rows.size > 0 and every row in rows { row.cells.size == rows[0].cells.size }

pub fn Alignment.reference(self) -> read Row { @rows[0] }

pub fn Alignment.width(self) -> Size { @rows[0].cells.size }

// Names every column by the reference's positions.
pub fn Alignment.column_names(self) -> List<Text> {
  claim result.size == @width()
  claim every column, name in result {
    name.bytes == numbering.last_column_name(@rows[0].start, @rows[0].cells[..column + 1])
  }

  numbering.column_names(@reference().start, @reference().cells)
}

// Moves the row with this name to the top. Returns false if there's no such row.
pub fn Alignment.change_reference(edit self, name: Str) -> Bool {
  claim result == (old @rows).any(row => row.name == name)
  claim if result { @rows[0].name == name }
  claim is_permutation(@rows, old @rows)
  claim @regions == old @regions

  index = @rows.find_where(row => row.name == name) else return false
  rows = [@rows[index]] + @rows[..index] + @rows[index + 1..]

  // allow(slow-guard): it compares one size for each row, once in a run.
  self = Alignment { ..self, rows }
  true
}

// The labels of the regions that share a column with `first..end`.
pub fn Alignment.labels(self, first: Size, end: Size) -> List<Text> {
  require first < end
  claim every label: Text {
    result.has(label) == any region in @regions {
      region.label == label and max(region.first, first) <= min(region.last, end - 1)
    }
  }

  @regions.filter(region => region.overlaps(first, end)).map(region => region.label)
}
