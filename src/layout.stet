// How many rows the words around the picture get. Each keeps its rows whatever it has to say, so
// that the picture never jumps. A narrow layout has room for the longest of them at 40 columns.
pub table Layout | title_rows: Size | gauge_rows: Size | notice_rows: Size | advice_rows: Size {
  wide           | 0                | 1                | 1                 | 1
  narrow         | 1                | 2                | 3                 | 2
}

pub const wide_columns = 80

// On a very short screen, the picture needs the rows more than the words do.
pub fn for_screen(columns: Int, rows: Int) -> Layout {
  if columns < wide_columns and rows >= 2 * Layout.narrow.text_rows() { :narrow } else { :wide }
}

pub fn Layout.text_rows(self) -> Int { @title_rows + 2 * @gauge_rows + @notice_rows + @advice_rows }
