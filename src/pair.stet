// Two items of one list, by their indexes. They're rows, or for `type`, also groups of rows.
pub data Pair { one: Size, other: Size }
