// Reads a CSV file that a person keeps in a spreadsheet, and says which rows are wrong.
import csv
import unicode
import ./stray_quotes

// `row` is the number that a spreadsheet shows beside the row.
pub data Mistake { row: Int, message: Text }
pub data Mistakes { all: List<Mistake> }

// What's wrong with the row that is being read.
pub data BadRow { message: Text }

// The headings that a sheet's reader knows, as keys. A sheet has to have all of the `required`
// ones, so that a misspelled one can't hide a column.
pub data Columns { required: List<Text>, optional: List<Text> = [] }

pub fn Columns.has(self, heading: Text) -> Bool { @required.has(heading) or @optional.has(heading) }

pub type Row { pub readonly number: Size, cells: Map<Text, Text> }

pub type Sheet {
  pub readonly columns: Columns,
  pub readonly headings: List<Text>,  // Each is the `key` of a cell in `first_line`.
  pub readonly rows: List<Row>,
  first_line: Line,
  text: Text,
}

// A row before it's put under the headings. `cells` have been tidied, which turns line breaks and
// tabs into spaces, and `typed` has them as they were.
pub data Line { number: Size, cells: List<Text>, typed: List<Text> }

// Returns what two spellings of a name have in common, if they differ only in case or spacing.
pub fn key(name: Str) -> Text { unicode.name_key(tidy(name)) }

// Returns the position of each name, by its key. A name that's repeated gets its first position.
pub fn index(names: [Text]) -> Map<Text, Size> {
  claim every found, at in result { at < names.size and key(names[at]) == found }

  var positions = Map<Text, Size>()
  for at, name in names { _ = positions.get_or_insert(key(name), at) }
  positions
}

fn tidy(cell: Str) -> Text { unicode.words(cell).map(word => "{word}").join(" ") }

pub fn mistake_in(row: Int, message: Str) -> Mistakes {
  Mistakes { all: [Mistake { row, message }] }
}

// Headings that aren't among the `columns` are left to the caller, which may use `check_headings`.
pub fn read(bytes: [u8], columns: Columns) -> Sheet {
  text = bytes.utf8() else fail mistake_in(1, "the file isn't UTF-8 text: save it as \"CSV UTF-8\"")
  lines = filled_lines(text) catch csv.ParseError(e) {
    fail mistake_in(e.line, e.kind.message().text())
  }

  [first, ..] = lines else fail mistake_in(
    1,
    "the file is empty, but needs the headings {columns.required.join(", ")}",
  )

  headings = first.cells.map(heading => key(heading))
  for name in columns.required {
    if not headings.has(name) {
      fail mistake_in(first.number, "no column is headed \"{name}\"")
    }
  }

  for name in columns.required + columns.optional {
    if headings.count(heading => heading == name) > 1 {
      fail mistake_in(first.number, "more than one column is headed \"{name}\"")
    }
  }

  stray_quotes.check_first_line(first, headings, lines[1..], columns)
  Sheet {
    columns,
    rows: lines[1..].map(line => row_under(headings, columns, line.number, line.cells)),
    headings,
    first_line: first,
    text,
  }
}

// Only the headings decide the separator, since the cells below them have lists with semicolons.
fn separator_of(text: Str) -> csv.Separator {
  guess = csv.guess_separator(text.split('\n').first_where(line => not line.is_blank()) else "")

  // The guess may be wrong if a quoted heading goes on in the next line.
  candidates: List<csv.Separator> = [guess, ',', ';', '\t', '|']
  candidates.first_where(separator => can_read_first_row(text, separator)) else guess
}

fn can_read_first_row(text: Str, separator: csv.Separator) -> Bool {
  var reader = csv.reader(text, separator)
  reader.next() catch _ { false }
}

fn filled_lines(text: Str) -> List<Line> {
  separator = separator_of(text)
  var reader = csv.reader(text, separator), lines = List<Line>()
  while reader.next() {
    cells = reader.row.map(cell => tidy(csv.unescape_formula(cell)))
    line = Line { number: reader.row_number, cells, typed: reader.row }
    stray_quotes.check_cells(line, separator)
    if line.cells.any(cell => not cell.is_empty()) { lines.push(line) }
  }

  lines
}

fn row_under(headings: [Text], columns: Columns, number: Size, cells: [Text]) -> Row {
  advice = "put ; between the items of a list, not a comma"
  var row = Row { number, cells: Map() }
  for at, cell in cells {
    if cell.is_empty() { continue }
    if at >= headings.size or headings[at].is_empty() {
      fail mistake_in(number, "a cell has no heading: {advice}")
    }

    // A stray comma pushes the later cells along. In a required column they then make no sense, but
    // in any other they'd be lost, and the only sign is a blank cell too many.
    if cells.size > headings.size and not columns.required.has(headings[at]) {
      fail mistake_in(number, "the row has more cells than there are headings: {advice}")
    }

    // Columns that share a heading are read as one list, so that neither hides the other.
    edit text = row.cells.get_or_insert(headings[at], "")
    text.add(if text.is_empty() { cell } else { ";{cell}" })
  }

  row
}

// A misspelled heading can't be told from one of the matron's own by its words, so hers have to be
// marked.
fn is_matrons_own(heading: Str) -> Bool { heading.starts_with("#") }

// Refuses each heading that's neither known nor the matron's own. `advice` ends each message.
pub fn Sheet.check_headings(self, advice: Str = "") {
  claim succeeds == every heading in @headings {
    @columns.has(heading) or heading.is_empty() or heading.starts_with("#")
  }

  var all = List<Mistake>()
  for at, heading in @headings {
    if @columns.has(heading) or heading.is_empty() or is_matrons_own(heading) { continue }
    all.push(Mistake {
      row: @first_line.number,
      message: "the heading \"{@first_line.cells[at]}\" isn't known: correct it, or mark a column of your own with #{advice}",
    })
  }

  if not all.is_empty() { fail Mistakes { all } }
}

// Returns the heading of the next column, if that's one of the matron's own.
pub fn Sheet.own_column_after(self, heading: Str) -> Text? {
  next = try @headings.get((try @headings.find(heading)) + 1)
  if is_matrons_own(next) { next } else { none }
}

// A new value for one of a sheet's cells.
pub data Change { row: Size, heading: Text, value: Text }

// Returns the file that this sheet was read from, with these changes and the rest as it was.
pub fn Sheet.changed(self, changes: [Change]) -> Text {
  cells = changes.map(
    change => csv.Change.set(
      change.row,
      @headings.find(change.heading) else panic("the sheet has this heading"),
      change.value,
    )
  )
  writer =
    csv.Writer.for_people(separator_of(@text), List.filled(@headings.size, csv.ColumnFormat.words))
  csv.with_changes(@text, writer, cells) catch _ { panic("these rows were read from this text") }
}

// Reads every row, and fails with the mistakes in all of them, so they can be mended in one go.
pub fn Sheet.each_row(self, read_row: fn(Row) fails BadRow) {
  var all = List<Mistake>()
  for row in @rows {
    read_row(row) catch bad { all.push(Mistake { row: row.number, message: bad.message }) }
  }

  if not all.is_empty() { fail Mistakes { all } }
}

// A row may leave off its last cells, which are then blank.
pub fn Row.cell(self, heading: Str) -> Text { @cells.get(heading) else "" }

pub fn Row.items(self, heading: Str) -> List<Text> {
  @cell(heading).split(';').map(item => tidy(item)).filter(item => not item.is_empty())
}

// Returns a cell that will be printed as the name of a pupil, a room or a bed.
pub fn Row.label(self, heading: Str) -> Text {
  label = @cell(heading)
  if label.is_empty() { fail BadRow { message: "\"{heading}\" is blank" } }
  for character in label.chars {
    if character.is_unsafe_to_print() {
      fail BadRow { message: "\"{heading}\" has a character that can't be printed" }
    }
  }

  label
}

pub fn Row.unexpected(self, heading: Str, expected: Str) -> BadRow {
  BadRow { message: "\"{heading}\" should be {expected}, not \"{@cell(heading)}\"" }
}
