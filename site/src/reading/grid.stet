// Splits a sheet's text into rows of cells, whichever separator it has.
import csv
import ../reports/files { unmark }
import ../rules/fixed_columns { household_column }
import ../rules/spelling { plain, tidy }
import ./problems { Problem }

pub data Grid {
  separator: csv.Separator,
  header: List<Text> = [],   // This is empty if there's no first row to read.
  rows: List<GridRow> = [],  // Blank rows are left out.
  fault: Problem? = none,    // Where the text stops being CSV. Only the rows above that are here.
}

pub data GridRow { line: Size, cells: List<Text>, has_joined_cells: Bool }

// A row may stop short of its last columns, which are then blank.
pub fn GridRow.typed_in(self, column: Size?) -> Str { @cells.get(column else return "") else "" }

pub fn GridRow.name_in(self, column: Size?) -> Text { tidy(@typed_in(column)) }

pub fn read_grid(text: Str) -> Grid {
  var grid = Grid { separator: find_separator(text) }
  _ = grid.read_rows(text) catch csv.ParseError { line, kind } {
    grid.fault = Problem { line, message: "This isn't CSV: {kind.message()}." }
  }

  grid
}

fn Grid.read_rows(edit self, text: Str) {
  // A spreadsheet copies a quote as it is. In CSV, a bare one may mean that a cell has been split.
  is_pasted = @separator == '\t'
  quotes: csv.QuoteMode = if is_pasted { :allow_stray } else { :strict }
  repaired = csv.repair(text, @separator, csv.Leniency { quotes })
  var reader = csv.reader(repaired, @separator)
  if reader.next() { @header = reader.row }

  while reader.next() {
    if reader.row.all(cell => cell.is_blank()) { continue }
    @rows.push(GridRow {
      line: reader.line,
      cells: reader.row.map(cell => unmark(cell)),
      has_joined_cells: is_pasted and reader.row.any(cell => joins_cells(cell, text)),
    })
  }
}

// A cell that's taken as it's written, quotes and all, can't have a tab of its own. So this was two
// cells, and the rest of its row would be read under the wrong questions.
fn joins_cells(cell: Str, text: Str) -> Bool {
  cell.starts_with("\"") and cell.has('\t') and text.contains(cell)
}

// The first row decides if it can, since a guess may be swayed by the punctuation in the answers.
fn find_separator(text: Str) -> csv.Separator {
  separators: List<csv.Separator> = [',', ';', '\t', '|']
  separators.first_where(it => has_household_column(text, it)) else csv.guess_separator(text)
}

fn has_household_column(text: Str, separator: csv.Separator) -> Bool {
  var reader = csv.reader(text, separator)
  has_row = reader.next() catch csv.ParseError(_) { return false }
  has_row and reader.row.any(name => plain(name) == household_column)
}
