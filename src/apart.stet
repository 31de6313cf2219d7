// The confidential requests to be kept apart. They have a sheet and a type of their own, so that
// the pupils' sheet can be shared, and code that isn't given them can't show them. No message here
// has a name in it, since someone may be looking at the matron's screen.
import ./hostel { Hostel }
import ./sheet { BadRow }

pub type Requests { pub readonly pairs: Set<(Size, Size)> }

// A request binds both girls, whichever of them made it.
pub fn Requests.separates(self, girl: Size, other: Size) -> Bool {
  @pairs.has((girl, other)) or @pairs.has((other, girl))
}

// Anything that might be a request but can't be read as one is a mistake, and is never skipped.
pub fn read(bytes: [u8], hostel: Hostel) -> Requests {
  list = sheet.read(bytes, ["pupil", "apart from"])
  girl_by_key = sheet.index(hostel.pupils.map(pupil => pupil.name))
  var pairs = Set<(Size, Size)>()
  list.each_row(row => {
    if list.headings.any(heading => is_unknown(heading) and not row.cell(heading).is_empty()) {
      fail BadRow { message: "only the columns pupil, apart from and note can be filled in" }
    }

    girl = girl_by_key.get(sheet.key(row.cell("pupil")))
      else fail BadRow { message: "the name under \"pupil\" isn't a pupil's" }
    names = row.items("apart from")
    if names.is_empty() { fail BadRow { message: "\"apart from\" is blank" } }
    for name in names {
      other = girl_by_key.get(sheet.key(name))
        else fail BadRow { message: "a name under \"apart from\" isn't a pupil's" }
      if other == girl {
        fail BadRow { message: "a girl can't be kept apart from herself" }
      }

      _ = pairs.add((girl, other))
    }
  })

  Requests { pairs }
}

fn is_unknown(heading: Str) -> Bool { heading is not "pupil" | "apart from" | "note" }
