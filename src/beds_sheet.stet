// Reads the sheet of beds, which has a row for each bed.
import ./hostel { Bed, Building }
import ./sheet { BadRow, Row, Sheet }

type Floor = numbered(u64) | upper

const columns = sheet.Columns { required: ["room", "floor", "bed", "bunk"], optional: ["closed"] }

fn sheet_in(bytes: [u8]) -> Sheet { sheet.read(bytes, columns) }

pub fn read(bytes: [u8]) -> Building {
  // No column is passed over unless the matron has marked it. A blank heading has no cells.
  claim if succeeds {
    every heading in sheet_in(bytes).headings {
      heading is "room" | "floor" | "bed" | "bunk" | "closed" | "" or heading.starts_with("#")
    }
  }

  list = sheet_in(bytes)
  list.check_headings()

  var building = Building(), floors = List<Floor>()
  var room_by_key = Map<Text, Size>(), seen = Set<(Size, Text)>()
  list.each_row(row => {
    room_name = row.label("room")
    name = row.label("bed")
    floor = floor_in(row)
    is_low = is_low_bunk(row)
    is_closed = is_closed_bed(row)

    room: Size = room_by_key.get_or_insert(sheet.key(room_name), building.rooms.size)
    if room == building.rooms.size {
      building.add_room(room_name, floor is :numbered(0))
      floors.push(floor)
    }

    if floors[room] != floor {
      fail BadRow { message: "an earlier row has room {room_name} on another floor" }
    }

    if not seen.add((room, sheet.key(name))) {
      fail BadRow { message: "room {room_name} already has a bed {name}" }
    }

    building.add_bed(Bed { room, name, is_low, is_closed })
  })

  building
}

fn floor_in(row: Row) -> Floor {
  floor = sheet.key(row.cell("floor"))
  if floor == "ground" { return :numbered(0) }
  if floor == "upper" { return :upper }
  number = floor.to_u64() else fail row.unexpected("floor", "ground, upper or a number")
  :numbered(number)
}

fn is_low_bunk(row: Row) -> Bool {
  match sheet.key(row.cell("bunk")) {
    "low" => true
    "high" => false
    else => fail row.unexpected("bunk", "low or high")
  }
}

fn is_closed_bed(row: Row) -> Bool {
  match sheet.key(row.cell("closed")) {
    "yes" => true
    "" => false
    else => fail row.unexpected("closed", "yes or blank")
  }
}
