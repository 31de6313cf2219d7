// The guard against stray quote marks, such as ditto marks. Two of them make one cell of all that
// lies between, so a girl, a bed or a request could vanish. That cell always has a line break. An
// honest cell may have one too, so each check looks for one more sign.
import csv
import ./sheet { Columns, Line }

const message = "a cell runs over several lines, and may hide a row: look for a stray \", or put the cell on one line"

// A cell that has swallowed a row, or part of one, usually has a separator from that row too.
pub fn check_cells(line: Line, separator: csv.Separator) {
  if line.typed.any(cell => has_line_break(cell) and cell.has(separator)) {
    fail sheet.mistake_in(line.number, message)
  }
}

// It has none if one quote opens the last heading and the other ends the first cell below. The rest
// of that row then becomes more headings, and no row reaches the last of them, though all of a
// spreadsheet's rows do. `headings` has the keys of the cells in `first`.
pub fn check_first_line(first: Line, headings: [Text], rows: [Line], columns: Columns) {
  broken = first.typed.find_last_where(cell => has_line_break(cell)) else return
  if could_be_rest_of_row(headings[broken + 1..], columns)
      and rows.all(row => row.cells.size < headings.size) {
    fail sheet.mistake_in(first.number, message)
  }
}

fn has_line_break(cell: Str) -> Bool { cell.has('\n') or cell.has('\r') }

fn could_be_rest_of_row(headings: [Text], columns: Columns) -> Bool {
  1 + headings.size >= columns.required.size
    and headings.any(heading => not heading.is_empty())
    and not headings.any(heading => is_surely_a_heading(heading, columns))
}

// A row could have the words of an optional heading, as when a remark on a bed says "closed". But
// in the sheet that has notes, a note begins with #, so the bare word is that column's heading.
fn is_surely_a_heading(heading: Text, columns: Columns) -> Bool {
  columns.required.has(heading) or (heading == "note" and columns.has(heading))
}
