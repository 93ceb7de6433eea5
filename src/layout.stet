// How many rows the words around the picture get. `underfoot` and `next_grain` are the gauges. On
// any one screen they come to the same whatever they say, so that the picture never jumps. A narrow
// layout has room for the longest of them at 40 columns.
//
// A result and a best may be too long for one wide row. They then take the second gauge's too,
// since at the far edge that has no grain to show.
pub table Layout | title: Size | underfoot: Size | next_grain: Size | notice: Size | advice: Size {
  wide           | 0           | 1               | 1                | 1            | 1
  long_result    | 0           | 1               | 0                | 2            | 1
  narrow         | 1           | 2               | 2                | 3            | 2
}

expect Layout.long_result.text_rows() == Layout.wide.text_rows()

const wide_columns = 80

// `result_columns` is the length of the result on one row, or 0 until the mote is across.
pub fn for_screen(columns: Int, rows: Int, result_columns: Size) -> Layout {
  // On a very short screen, the picture needs the rows more than the words do.
  if columns < wide_columns and rows >= 2 * Layout.narrow.text_rows() { return :narrow }
  if result_columns >= wide_columns { :long_result } else { :wide }
}

pub fn Layout.text_rows(self) -> Int { @title + @underfoot + @next_grain + @notice + @advice }
