// The confidential requests to be kept apart. They have a sheet and a type of their own, so that
// the pupils' sheet can be shared, and code that isn't given them can't show them. No message here
// has a name in it, since someone may be looking at the matron's screen.
import unicode
import ./hostel { Hostel }
import ./sheet { BadRow, Row }

pub type Requests { pub readonly pairs: Set<(Size, Size)> }

// A request binds both girls, whichever of them made it.
pub fn Requests.separates(self, girl: Size, other: Size) -> Bool {
  @pairs.has((girl, other)) or @pairs.has((other, girl))
}

// Anything that might be a request but can't be read as one is a mistake, and is never skipped.
pub fn read(bytes: [u8], hostel: Hostel) -> Requests {
  list = sheet.read(bytes, ["pupil", "apart from"], optional: ["note"])
  girl_by_key = sheet.index(hostel.pupils.map(pupil => pupil.name))
  name_words = hostel.pupils.map(pupil => words_in(pupil.name))
  var pairs = Set<(Size, Size)>()
  list.each_row(row => {
    if list.headings.any(heading => is_unknown(heading) and not row.cell(heading).is_empty()) {
      fail BadRow { message: "only the columns pupil, apart from and note can be filled in" }
    }

    girl = girl_by_key.get(sheet.key(row.cell("pupil")))
      else fail BadRow { message: "the name under \"pupil\" isn't a pupil's" }
    names = row.items("apart from")
    if names.is_empty() { fail BadRow { message: "\"apart from\" is blank" } }
    var named: List<Size> = [girl]
    for name in names {
      other = girl_by_key.get(sheet.key(name))
        else fail BadRow { message: "a name under \"apart from\" isn't a pupil's" }
      if other == girl {
        fail BadRow { message: "a girl can't be kept apart from herself" }
      }

      _ = pairs.add((girl, other))
      named.push(other)
    }

    check_note(row, named, name_words)
  })

  Requests { pairs }
}

fn is_unknown(heading: Str) -> Bool { heading is not "pupil" | "apart from" | "note" }

// A comma in place of a ; pushes a name into the next column. So a note may only mention the girls
// who are `named` in its row's request.
fn check_note(row: Row, named: [Size], name_words: [List<Text>]) {
  for item in row.items("note") {
    words = words_in(item)
    for girl, name in name_words {
      if might_name(words, name) and not named.has(girl) {
        fail BadRow {
          message: "the note seems to name another pupil: put her under \"apart from\", after a ;, or reword it",
        }
      }
    }
  }
}

// A name may be cut short or partly mistyped. But one word of it in a sentence isn't enough, since
// names such as Said and Grace are ordinary words too.
fn might_name(words: [Text], name: [Text]) -> Bool {
  in_common = words.count(word => name.has(word))
  in_common > 0 and (name.all(word => words.has(word)) or 2 * in_common >= words.size)
}

fn words_in(text: Str) -> List<Text> {
  var letters = ""
  for character in sheet.key(text).chars {
    letters.push_char(
      if unicode.is_letter(character) or character.is_digit() { character } else { ' ' }
    )
  }

  letters.words().map(word => "{word}")
}
