// The confidential requests to be kept apart. They have a sheet and a type of their own, so that
// the pupils' sheet can be shared, and code that isn't given them can't show them. No message here
// has a name in it, since someone may be looking at the matron's screen.
import ./hostel { Hostel }
import ./sheet { BadRow, Row, Sheet }

const columns = sheet.Columns { required: ["pupil", "apart from"], optional: ["note"] }

pub type Requests { pub readonly pairs: Set<(Size, Size)> }

// A request binds both girls, whichever of them made it.
pub fn Requests.separates(self, girl: Size, other: Size) -> Bool {
  @pairs.has((girl, other)) or @pairs.has((other, girl))
}

spec fn is_called(hostel: Hostel, girl: Size, name: Str) -> Bool {
  girl < hostel.pupils.size and sheet.key(hostel.pupils[girl].name) == sheet.key(name)
}

// Each name under "apart from" is paired with the row's pupil.
spec fn has_all_of(pairs: Set<(Size, Size)>, hostel: Hostel, row: Row) -> Bool {
  every name in row.items("apart from") {
    any pair in pairs {
      is_called(hostel, pair.0, row.cell("pupil")) and is_called(hostel, pair.1, name)
    }
  }
}

spec fn asks_for(row: Row, hostel: Hostel, pair: (Size, Size)) -> Bool {
  is_called(hostel, pair.0, row.cell("pupil"))
    and any name in row.items("apart from") { is_called(hostel, pair.1, name) }
}

// Outside the request's own two columns, there's nothing that could be a name.
spec fn has_no_stray_name(row: Row, headings: [Text]) -> Bool {
  every heading in headings {
    heading is "pupil" | "apart from"
      or row.cell(heading).is_empty()
      or (heading == "note" and row.cell("note").starts_with("#"))
  }
}

fn sheet_in(bytes: [u8]) -> Sheet { sheet.read(bytes, columns) }

// Anything that might be a request but can't be read as one is a mistake, and is never skipped.
pub fn read(bytes: [u8], hostel: Hostel) -> Requests {
  // No request is lost, and none is made up.
  claim if succeeds {
    every row in sheet_in(bytes).rows { has_all_of(result.pairs, hostel, row) }
  }

  claim if succeeds {
    every pair in result.pairs {
      any row in sheet_in(bytes).rows { asks_for(row, hostel, pair) }
    }
  }

  // Nor is one passed over because it has slipped into another column.
  claim if succeeds {
    every row in sheet_in(bytes).rows { has_no_stray_name(row, sheet_in(bytes).headings) }
  }

  list = sheet_in(bytes)
  girl_by_key = sheet.index(hostel.pupils.map(pupil => pupil.name))
  var pairs = Set<(Size, Size)>()

  // The proof counts the rows, since the claims only hold if every one of them is accepted.
  spec var seen = 0
  spec var accepted = 0
  list.each_row(row => {
    invariant 0 <= accepted <= seen <= list.rows.size
      and if accepted == seen {
        every done in list.rows[..seen] {
          has_all_of(pairs, hostel, done) and has_no_stray_name(done, list.headings)
        }
      }

    prove seen < list.rows.size and identical(row, list.rows[seen])
    spec seen += 1
    check_columns(row, list.headings)
    check_note(row)
    (girl, others) = request_in(row, girl_by_key)
    check_fixes(hostel, girl, others)
    pairs.extend(others.map(other => (girl, other)))
    spec accepted += 1
  })

  prove seen == list.rows.size
  prove accepted == seen
  Requests { pairs }
}

// This stands in for the other sheets' `check_headings`. Here the matron has no columns of her own,
// since a name could slip into one, but a column that's left empty does no harm.
fn check_columns(row: Row, headings: [Text]) {
  if headings.any(heading => not columns.has(heading) and not row.cell(heading).is_empty()) {
    fail BadRow { message: "only the columns pupil, apart from and note can be filled in" }
  }
}

// A comma in place of a ; pushes a name into the next column. A misspelled name can't be told from
// a note by its words, so a note has to be marked.
fn check_note(row: Row) {
  note = row.cell("note")
  if not note.is_empty() and not note.starts_with("#") {
    fail BadRow { message: "begin a note with #, or put ; between the names under \"apart from\"" }
  }
}

fn check_fixes(hostel: Hostel, girl: Size, others: [Size]) {
  fix = hostel.pupils[girl].fix else return
  if others.any(other => hostel.pupils[other].fix?.room == fix.room) {
    fail BadRow { message: "two girls who are to be kept apart are fixed in one room" }
  }
}

// Returns the row's pupil, and the girls from whom she's to be kept.
fn request_in(row: Row, girl_by_key: Map<Text, Size>) -> (Size, List<Size>) {
  claim if succeeds {
    girl_by_key.get(sheet.key(row.cell("pupil"))) == result.0
      and result.1.size == row.items("apart from").size
      and every at, name in row.items("apart from") {
        girl_by_key.get(sheet.key(name)) == result.1[at]
      }
  }

  girl = girl_by_key.get(sheet.key(row.cell("pupil")))
    else fail BadRow { message: "the name under \"pupil\" isn't a pupil's" }
  names = row.items("apart from")
  if names.is_empty() { fail BadRow { message: "\"apart from\" is blank" } }
  var others = List<Size>()
  for name in names {
    other = girl_by_key.get(sheet.key(name))
      else fail BadRow { message: "a name under \"apart from\" isn't a pupil's" }
    if other == girl {
      fail BadRow { message: "a girl can't be kept apart from herself" }
    }

    others.push(other)
  }

  (girl, others)
}
