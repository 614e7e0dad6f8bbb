// Splits a sheet's text into rows of cells, whichever separator it has.
import csv
import ../reports/files { unmark }
import ../rules/fixed_columns { household_column }
import ../rules/spelling { plain, tidy }

pub type Grid {
  pub readonly separator: csv.Separator,
  pub readonly header: List<Text>,  // This is empty if the text has no rows.
  text: Str,
  repaired: Text,  // The same as strict CSV, with its lines where they were.
}

pub type GridRow { pub readonly line: Size, cells: [Text], pub readonly has_joined_cells: Bool }

// Fails if the first row isn't CSV.
pub fn read_grid(text: Str) -> Grid {
  separator = find_separator(text)

  // A spreadsheet copies a quote as it is. In CSV, a bare one may mean that a cell has been split.
  quotes: csv.QuoteMode = if separator == '\t' { :allow_stray } else { :strict }
  repaired = csv.repair(text, separator, csv.Leniency { quotes })
  var reader = csv.reader(repaired, separator)
  header: List<Text> = if reader.next() { copy reader.row } else { [] }
  Grid { separator, header, text, repaired }
}

// Goes through the rows below the first that aren't blank, and fails at one that isn't CSV. They're
// read one at a time, which is quicker than keeping all of a large sheet's.
pub fn Grid.each_row(self, read_row: fn(GridRow)) {
  var reader = csv.reader(@repaired, @separator)
  if not reader.next() { return }

  while reader.next() {
    if reader.row.all(cell => cell.is_blank()) { continue }
    has_joined_cells = @separator == '\t' and reader.row.any(cell => joins_cells(cell, @text))
    read_row(GridRow { line: reader.line, cells: reader.row, has_joined_cells })
  }
}

// A row may stop short of its last columns, which are then blank.
pub fn GridRow.typed_in(self, column: Size?) -> Text {
  unmark(@cells.get(column else return "") else "")
}

pub fn GridRow.name_in(self, column: Size?) -> Text { tidy(@typed_in(column)) }

pub fn GridRow.goes_past(self, column_count: Size) -> Bool {
  @cells.size > column_count and @cells[column_count..].any(cell => not unmark(cell).is_blank())
}

// A cell that's taken as it's written, quotes and all, can't have a tab of its own. So this was two
// cells, and the rest of its row would be read under the wrong questions.
fn joins_cells(cell: Str, text: Str) -> Bool {
  cell.starts_with("\"") and cell.has('\t') and text.contains(cell)
}

// The first row decides if it can, since a guess may be swayed by the punctuation in the answers.
fn find_separator(text: Str) -> csv.Separator {
  separators: List<csv.Separator> = [',', ';', '\t', '|']
  separators.first_where(it => has_household_column(text, it)) else csv.guess_separator(text)
}

fn has_household_column(text: Str, separator: csv.Separator) -> Bool {
  var reader = csv.reader(text, separator)
  has_row = reader.next() catch csv.ParseError(_) { return false }
  has_row and reader.row.any(name => plain(name) == household_column)
}
