// Hostels for the other tests, which are written as the matron's sheets, and the mistakes in those.
import ./apart { Requests }
import ./beds_sheet
import ./hostel { Hostel }
import ./pupils_sheet
import ./sheet { Mistakes }

// Each room is a word, with a letter for each bed: l is a low bunk and h a high one, in capitals if
// the room is on the ground floor. The rooms are named R0, R1 and so on, and their beds 1, 2, ….
// An x after a bed's letter closes it.
pub fn beds_text(rooms: Str) -> Text {
  var text = "room,floor,bed,bunk{if rooms.has('x') { ",closed" } else { "" }}"
  for room, word in rooms.words().list() {
    var bed = 0
    for letter in word.bytes {
      if letter == 'x' {
        text.add(",yes")
        continue
      }

      bed += 1
      floor = if letter is 'L' | 'H' { 0 } else { 1 }
      text.add("\nR{room},{floor},{bed},{if letter is 'L' | 'l' { "low" } else { "high" }}")
    }
  }

  "{text}\n"
}

pub fn pupils_text(rows: [Text]) -> Text {
  "name,year,role,study,needs,wishes,room,bed,fixed room,fixed bed\n{rows.join("\n")}"
}

pub fn hostel_of(rooms: Str, pupils: [Text]) -> Hostel {
  pupils_sheet.read(pupils_text(pupils), beds_sheet.read(beds_text(rooms)))
}

pub fn requests_of(hostel: Hostel, rows: [Text]) -> Requests {
  apart.read("pupil,apart from\n{rows.join("\n")}", hostel)
}

// Returns the mistakes that `read` finds, each written as in "2: she wishes for herself".
pub fn mistakes_of<T: Owned>(read: fn() -> T fails Mistakes) -> List<Text> {
  _ = read() catch mistakes {
    expect not mistakes.all.is_empty()
    return mistakes.all.map(it => "{it.row}: {it.message}")
  }

  []
}

pub const stray_quote = "a cell runs over several lines, and may hide a row: look for a stray \", or put the cell on one line"
