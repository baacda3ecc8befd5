// Lays out a table as `unicode.format_table` does, but keeps all its cells in one buffer.
import unicode

// The first columns hold names, and the rest hold numbers. Cells are added a row at a time.
pub type Table {
  name_columns: Size,
  widths: List<Size>,
  text: Text = "",
  cells: List<Cell> = [],
  column: Size = 0,
}

// Where a cell ends in the text, and how many columns of the terminal it takes.
data Cell { end: Size, width: Size }

// A name that's safe to print.
pub type Name { text: Text, width: Size }

pub fn Name.of(name: Str) -> Name {
  if name.bytes.all(byte => byte is ' '..='~') { return Name { text: name, width: name.size } }

  // The library decides what to replace or leave out. The second cell keeps any spaces at the end.
  line = unicode.format_table([[name, "."]], [])
  text = line.trim_suffix("  .\n")
  Name { text, width: unicode.display_width(text) }
}

pub fn Table.new(titles: [Str], name_columns: Size) -> Table {
  require name_columns < titles.size

  var table = Table { name_columns, widths: List.filled(titles.size, Size(0)) }
  for title in titles { table.add_name(Name.of(title)) }

  table
}

pub fn Table.add_name(edit self, name: Name) {
  @text.add(name.text)
  @end_cell(name.width)
}

pub fn Table.add_int(edit self, number: Int) {
  start = @text.size
  @text.add_int(number)
  @end_cell(@text.size - start)
}

pub inline fn Table.add_decimal<D: Decimal>(edit self, number: D) {
  start = @text.size
  one = Int(10).pow(D.places)
  if number.units < 0 { @text.push('-') }
  @text.add_int(number.units.abs() / one)
  @text.push('.')
  @text.add_padded(number.units.abs() % one, D.places)
  @end_cell(@text.size - start)
}

inline fn Table.end_cell(edit self, width: Size) {
  @cells.push(Cell { end: @text.size, width })
  @widths[@column] = max(@widths[@column], width)
  @column = if @column + 1 == @widths.size { 0 } else { @column + 1 }
}

// Passes `add` each line. There are two spaces between columns.
pub fn Table.print<E>(self, add: fn([u8]) fails E) {
  var line = List<u8>(), start: Size = 0
  for row in @cells.chunks(@widths.size) {
    // Each cell's bytes go over a line of spaces.
    line.clear()
    line.grow_by(@widths.sum() + 2 * row.size + row[row.size - 1].end - start, ' ')
    var at: Size = 0
    for column, cell in row {
      padding = @widths[column] - cell.width
      size = cell.end - start
      offset = if column < @name_columns { at } else { at + padding }
      line[offset..offset + size].copy_from(@text.bytes[start..cell.end])
      (at, start) = (at + padding + size + 2, cell.end)
    }

    line[at - 2] = '\n'
    add(line[..at - 1])
  }
}
