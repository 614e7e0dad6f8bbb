// Writes the CSV files that the page offers, and takes the writer's marks off again.
import csv

// The mark at the start tells Excel that the text is UTF-8.
pub fn write_csv(header: [Text], rows: [List<Text>]) -> Text {
  var writer = csv.Writer.for_people(',')
  writer.write_row(header)
  for row in rows { writer.write_row(row) }

  "\u{feff}{writer.take_text()}"
}

// Takes off the ' that `write_csv` puts before a formula. One that it wouldn't have put there, as
// in '007, is somebody's own and stays.
pub fn unmark(cell: Str) -> Text {
  // Every cell of a sheet comes through here, and few have a mark.
  if not cell.has('\'') { return cell }

  bare = csv.unescape_formula(cell)
  if bare == cell { return cell }

  rewritten = csv.rows(write_csv([bare], []), ',') catch _ { panic("the writer writes CSV") }
  if rewritten == [[Text(cell)]] { bare } else { cell }
}
