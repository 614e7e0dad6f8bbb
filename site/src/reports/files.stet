// Writes the CSV files that the page offers.
import csv

// The mark at the start tells Excel that the text is UTF-8.
pub fn write_csv(header: [Text], rows: [List<Text>]) -> Text {
  var writer = csv.Writer.for_people(',')
  writer.write_row(header)
  for row in rows { writer.write_row(row) }

  "\u{feff}{writer.take_text()}"
}
