// Reads the rows of a CSV file as a spreadsheet saves it, and says which lines are bad.
import csv

pub data BadLine { line: Int, reason: Text }

// The failure for a row that breaks a rule of its file.
pub data BadRow { reason: Text }

// Passes each row below the header to `read_row`, with one cell for each column. It goes on after a
// bad row, but not after a wrong header. The bad lines are returned in order.
pub fn read(file: [u8], header: Str, read_row: fn([Text]) fails BadRow) -> List<BadLine> {
  columns = header.split(',').map(name => Text(name))
  wrong_header = BadLine { line: 1, reason: "the header has to be {header}" }
  var rows = csv.line_reader(','), at: Size = 0
  rows.max_row_bytes = file.size + 2
  rows.reread_after_error = true  // So a stray quote can't hide the rows after it.

  if next_row(edit rows, file, edit at) is not some(:row) or rows.row != columns {
    return [wrong_header]
  }

  var bad_lines = List<BadLine>()
  while next_row(edit rows, file, edit at) is some(step) {
    {
      if step is :invalid(kind) { fail BadRow { reason: "{kind.message()}" } }
      if rows.row.size != columns.size {
        fail BadRow { reason: "expected {columns.size} cells, but found {rows.row.size}" }
      }

      read_row(rows.row)
    } catch BadRow { reason } {
      bad_lines.push(BadLine { line: rows.line, reason })
    }
  }

  bad_lines
}

// Reads on from `at` until the lines make a row, valid or not. Returns none at the end of the file.
fn next_row(edit rows: csv.LineReader, file: [u8], edit at: Size) -> csv.LineResult? {
  loop {
    step = if rows.reread_next() is some(again) {
      again
    } else if at < file.size {
      rest = file[at..]
      line = if rest.find('\n') is some(end) { rest[..end + 1] } else { rest }
      at += line.size
      rows.add_line(line)
    } else if rows.is_mid_row() {
      rows.end()
    } else {
      return none
    }

    if step is not :need_input { return step }
  }
}
