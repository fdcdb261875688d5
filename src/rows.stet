// Reads the rows of a CSV file that a person or a billing system wrote.
import csv
import ./money { Amount }
import ./problem { problem }

// One row's cells, without the spaces around them, in the order that the columns were asked for.
pub data Row { line: Size, cells: List<Text> }

pub fn Row.amount(self, column: Size) -> Amount {
  cell = @cells[column]
  money.parse_amount(cell)
    else fail problem("line {@line}: \"{cell}\" isn't an amount such as 1234.50")
}

// Calls `handle` for each row that isn't blank. Headings may be in any case and any order, and
// other columns are ignored.
pub fn each_row<E>(text: Str, columns: [Str], handle: fn(Row) fails E) {
  var reader = open(text) catch e { fail problem("{e}") }
  positions = columns.map(column => {
    reader.names.find_where(name => name == column)
      else fail problem("there's no column named \"{column}\"")
  })

  while (reader.next() catch e { fail problem("{e}") }) {
    if reader.row.all(cell => cell.is_blank()) { continue }
    handle(Row { line: reader.line, cells: positions.map(at => Text(reader.row[at].trim())) })
  }
}

fn open(text: Str) -> csv.Reader {
  var reader = csv.named_reader(text, ',')
  reader.rename_columns(name => name.trim().lower_ascii())
  reader
}
