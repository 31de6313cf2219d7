// Reads the sheet of pupils, which has a row for each girl.
import ./fixes
import ./hostel { Building, Fix, Hostel, Needs, Pupil, Role }
import ./plan { Plan }
import ./sheet { BadRow, Row, Sheet }
import ./study

const columns = sheet.Columns {
  required: ["name", "year", "role", "study", "needs", "wishes", "room", "bed"],
  optional: ["fixed room", "fixed bed"],
}

fn sheet_in(bytes: [u8]) -> Sheet { sheet.read(bytes, columns) }

pub fn read(bytes: [u8], building: Building) -> Hostel {
  // No column is passed over unless the matron has marked it. A blank heading has no cells.
  claim if succeeds {
    every heading in sheet_in(bytes).headings {
      heading is "name" | "year" | "role" | "study" | "needs" | "wishes" | "room" | "bed"
        or heading is "fixed room" | "fixed bed" | ""
        or heading.starts_with("#")
    }
  }

  roll = sheet_in(bytes)
  roll.check_headings(advice: ". Requests to be kept apart go in the confidential sheet")

  // A wish may name a girl whose row comes later.
  girl_by_key = sheet.index(roll.rows.map(row => row.cell("name")))
  room_by_key = sheet.index(building.rooms.map(room => room.name))

  var pupils = List<Pupil>(), taken_beds = Set<Size>()
  roll.each_row(row => {
    name = row.label("name")
    if name.has(';') { fail BadRow { message: "a name can't have ; in it" } }

    // In the confidential sheet, such a name could pass for a note.
    if name.starts_with("#") { fail BadRow { message: "a name can't begin with #" } }

    girl = girl_by_key.get(sheet.key(name)) else panic("every row's name was listed")
    if roll.rows[girl].number != row.number {
      fail BadRow {
        message: "{name} is in row {roll.rows[girl].number} too: tell them apart by a fuller name",
      }
    }

    home_room = room_in(row, room_by_key)
    home_bed = bed_in(row, building, home_room)
    if home_bed is some(bed) and not taken_beds.add(bed) {
      fail BadRow { message: "an earlier row has another girl in this bed" }
    }

    pupil = Pupil {
      name,
      year: year_in(row),
      role: role_in(row),
      study: hours_in(row),
      needs: needs_in(row, roll.own_column_after("needs")),
      wishes: wishes_in(row, girl, girl_by_key),
      home_room,
      home_bed,
      fix: fix_in(row, building, room_by_key),
    }

    fixes.check(pupil, pupils, building)
    pupils.push(pupil)
  })

  Hostel(building, pupils)
}

// Returns the sheet that the plan was made from, with each girl settled in her new room and bed.
pub fn with_plan(bytes: [u8], plan: Plan) -> Text {
  roll = sheet_in(bytes) catch _ { panic("the plan was made from this sheet") }
  var changes = List<sheet.Change>()
  for girl, row in roll.rows {
    bed = plan.hostel.beds[plan.beds[girl]]
    changes.push(sheet.Change {
      row: row.number,
      heading: "room",
      value: plan.hostel.rooms[bed.room].name,
    })

    changes.push(sheet.Change { row: row.number, heading: "bed", value: bed.name })
  }

  roll.changed(changes)
}

fn year_in(row: Row) -> Size {
  if row.cell("year").to_int() is some(number) and Size.of(number) is some(year) { return year }
  fail row.unexpected("year", "a number such as 1")
}

fn role_in(row: Row) -> Role {
  match sheet.key(row.cell("role")) {
    "new" | "newcomer" => :newcomer
    "senior" => :senior
    "" | "returning" => :returning
    else => fail row.unexpected("role", "new, senior or blank")
  }
}

fn hours_in(row: Row) -> study.Hours {
  study.parse(row.items("study")) else fail row.unexpected("study", "hours such as 19:00-21:30")
}

type Need = low_bunk | ground_floor

table need_called(key: Str) -> Need? {
  "low" or "low bunk"        => :low_bunk
  "ground" or "ground floor" => :ground_floor
  else                       => none
}

fn needs_in(row: Row, own_column_after: Text?) -> Needs {
  needs = row.items("needs").map(
    item => need_called(sheet.key(item))
      else fail row.unexpected("needs", "low, ground, low;ground or blank")
  )

  // A comma in place of a ; pushes her second need into the next column, which may never be read.
  if not needs.is_empty()
      and own_column_after is some(next)
      and row.items(next)
        .any(item => need_called(sheet.key(item)) is some(stray) and not needs.has(stray)) {
    fail BadRow {
      message: "the cell after \"needs\" looks like a need: write low;ground in one cell",
    }
  }

  Needs { low_bunk: needs.has(:low_bunk), ground_floor: needs.has(:ground_floor) }
}

fn wishes_in(row: Row, girl: Size, girl_by_key: Map<Text, Size>) -> List<Size> {
  var wishes = Set<Size>()
  for name in row.items("wishes") {
    friend = girl_by_key.get(sheet.key(name))
      else fail BadRow { message: "she wishes for \"{name}\", but no pupil has that name" }
    if friend == girl { fail BadRow { message: "she wishes for herself" } }
    if not wishes.add(friend) { fail BadRow { message: "she wishes for {name} twice" } }
  }

  wishes.keys()
}

fn room_in(row: Row, room_by_key: Map<Text, Size>) -> Size? {
  name = row.cell("room")
  if name.is_empty() { return none }
  room = room_by_key.get(sheet.key(name))
    else fail BadRow { message: "there's no room {name}: if it has closed, blank her room and bed" }
  room
}

fn bed_in(row: Row, building: Building, home_room: Size?) -> Size? {
  name = row.cell("bed")
  if name.is_empty() { return none }
  room = home_room else fail BadRow { message: "she has a bed but no room" }
  bed_called(name, building, room)
}

fn fix_in(row: Row, building: Building, room_by_key: Map<Text, Size>) -> Fix? {
  (room_name, bed_name) = (row.cell("fixed room"), row.cell("fixed bed"))
  if room_name.is_empty() {
    if bed_name.is_empty() { return none }
    fail BadRow { message: "she has a fixed bed but no fixed room" }
  }

  room = room_by_key.get(sheet.key(room_name))
    else fail BadRow { message: "there's no room {room_name} to fix her in" }
  Fix { room, bed: if bed_name.is_empty() { none } else { bed_called(bed_name, building, room) } }
}

fn bed_called(name: Str, building: Building, room: Size) -> Size {
  key = sheet.key(name)
  bed = building.rooms[room].beds.first_where(each => sheet.key(building.beds[each].name) == key)
    else fail BadRow { message: "room {building.rooms[room].name} has no bed {name}" }
  bed
}
