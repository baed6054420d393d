// The joined rows, with every dot spelled out. Nothing here depends on how a file was wrapped.
import ./cells { Cell }
import ./numbering { Start }

pub data Row { name: Text, start: Start, cells: List<Cell> }

// A labeled run of columns, including both ends. Columns don't depend on which row is on top.
pub data Region { first: Size, last: Size, label: Text } where first <= last

// The top row is the reference.
pub data Alignment { comments: List<Text>, rows: List<Row>, regions: List<Region> }
  where rows.size > 0 and every row in rows { row.cells.size == rows[0].cells.size }

pub fn Alignment.reference(self) -> read Row { @rows[0] }

pub fn Alignment.width(self) -> Size { @rows[0].cells.size }
