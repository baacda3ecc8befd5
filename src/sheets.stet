// Reads the CSV that a spreadsheet saves, with commas or semicolons, and with one row on each line.
import csv

pub data BadSheet { message: Text }

pub fn BadSheet.at(line: Int, problem: Str) -> BadSheet {
  BadSheet { message: "line {line}: {problem}" }
}

fn unreadable(line: Int, kind: csv.ErrorKind) -> BadSheet { BadSheet.at(line, "{kind.message()}") }

pub type Sheet { text: Str, pub readonly header: Header }

// A sheet's first row, as it reads with this separator.
pub data Header { separator: csv.Separator, line: Int, names: List<Text> }

// The separator is the one that finds the columns, since an extra heading may contain the other.
// If neither can read the header, the commoner one will say best what's wrong with it.
pub fn Sheet.new(text: Str, columns: [Text]) -> Sheet {
  header = [Header.read(text, ','), Header.read(text, ';')].max_by(
    each => (
      columns.count(column => each.names.has(column)),
      each.names.size,
      if each.names.is_empty() { text.bytes.count(byte => byte == each.separator) } else { 0 },
    )
  ) else panic("there are two")

  // Only extra columns may share a name.
  if columns.any(column => header.names.count(name => name == column) > 1) {
    fail unreadable(header.line, :duplicate_column)
  }

  Sheet { text, header }
}

// A header that can't be read has no names. That's no mistake yet, since the other separator may be
// the right one. Otherwise `rows` meets the same mistake and reports it, as it does a header that's
// too long.
fn Header.read(text: Str, separator: csv.Separator) -> Header {
  var reader = csv.line_reader_with(csv.Options { separator, max_row_bytes: text.size })
  for line in text.split_inclusive('\n') {
    is_row = read_line(edit reader, line) catch _ { break }
    if is_row {
      return Header {
        separator,
        line: reader.line,
        names: reader.row.map(name => Text(name.trim())),
      }
    }
  }

  Header { separator, line: reader.line, names: [] }
}

// Returns what `read` makes of each row that isn't blank, with its line number.
pub fn Sheet.rows<T: Owned>(self, read: fn(Cells) -> T fails BadSheet) -> List<(Int, T)> {
  var reader = csv.named_line_reader_with(csv.Options {
    separator: @header.separator,
    header_rules: csv.HeaderRules { duplicate_names: :first },
  })

  var found = List<(Int, T)>()
  for line in @text.split_inclusive('\n') {
    if read_line(edit reader, line) and not reader.row.all(cell => cell.is_blank()) {
      found.push((reader.line, read(Cells { header: @header, reader })))
    }
  }

  if found.is_empty() {
    fail BadSheet { message: "expected a header and at least one row" }
  }

  found
}

// Returns whether the line gave the reader a row. CSV lets a quoted cell run onto other lines, but
// two stray quotes would then hide the rows between them, so that's refused.
fn read_line(edit reader: csv.LineReader, line: Str) -> Bool {
  outcome = reader.add_line(line)
  if outcome is :invalid(kind) { fail unreadable(reader.error_line(), kind) }

  // For some editors, a CR by itself ends a line.
  if reader.is_mid_row() or line.trim_end().has('\r') {
    fail BadSheet.at(reader.line, "a quote isn't closed before the end of the line")
  }

  outcome is :row
}

// The cells of one row.
pub type Cells { header: read Header, reader: read csv.LineReader }

// Returns none if the sheet has no such column.
pub fn Cells.get(self, column: Str) -> Str? { @reader.row[try @header.names.find(column)].trim() }

// Reads the columns that are named by T's fields. A French spreadsheet writes semicolons and
// decimal commas.
pub fn Cells.decode<T: csv.Csv + Owned>(self) -> T {
  options = csv.RecordOptions {
    trim_cells: true,
    decimal_mark: if @header.separator == ';' { :comma } else { :point },
  }

  @reader.decode<T>(options) catch e { fail BadSheet.at(e.line, "{e.column}: {e.message}") }
}
