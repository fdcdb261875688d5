// Reads the rows of a CSV file that a person or a billing system wrote.
import csv
import ./money { Amount }
import ./problem { Problem, problem }

// One row's cells, without the spaces around them, in the order that the columns were asked for.
// `as_written` is the whole row, as the file has it.
pub data Row { line: Size, cells: List<Text>, as_written: [Text] }

pub fn Row.amount(self, column: Size) -> Amount {
  cell = @cells[column]
  money.parse_amount(cell)
    else fail problem("line {@line}: \"{cell}\" isn't an amount such as 1234.50")
}

// Calls `handle` for each row that isn't blank. Headings may be in any case and any order, and
// other columns are ignored. A row still counts as blank if it only has text under `remarks`.
pub fn each_row<E>(text: Str, columns: [Str], handle: fn(Row) fails E, remarks: Str? = none) {
  // csv.named_reader would refuse any repeated heading, even on columns that aren't needed.
  var reader = csv.reader(text, ',')
  headings = next_headings(edit reader).map(name => name.lower_ascii())
  positions = columns.map(column => {
    if headings.count(name => name == column) > 1 { fail invalid(reader, :duplicate_column) }
    headings.find_where(name => name == column)
      else fail problem("there's no column named \"{column}\"")
  })

  while advance(edit reader) {
    if reader.row.size != headings.size { fail invalid(reader, :wrong_cell_count) }
    is_blank = every at, cell in reader.row { cell.is_blank() or remarks == headings[at] }
    if is_blank { continue }
    cells = positions.map(at => Text(reader.row[at].trim()))
    handle(Row { line: reader.line, cells, as_written: reader.row })
  }
}

// Returns a file's headings, without the spaces around them.
pub fn headings_of(text: Str) -> List<Text> {
  var reader = csv.reader(text, ',')
  next_headings(edit reader)
}

fn next_headings(edit reader: csv.Reader) -> List<Text> {
  if advance(edit reader) { reader.row.map(name => Text(name.trim())) } else { [] }
}

// Reads the next row, or returns false if none is left.
fn advance(edit reader: csv.Reader) -> Bool {
  reader.next() catch e { fail problem("{e}") }
}

fn invalid(reader: csv.Reader, kind: csv.ErrorKind) -> Problem {
  problem("{csv.ParseError { line: reader.line, kind }}")
}
