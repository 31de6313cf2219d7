// Reads the sheet of beds, which has a row for each bed.
import ./hostel { Bed, Building, Room }
import ./sheet { BadRow, Row }

type Floor = numbered(u64) | upper

pub fn read(bytes: [u8]) -> Building {
  var rooms = List<Room>(), floors = List<Floor>(), beds = List<Bed>()
  var room_by_key = Map<Text, Size>(), seen = Set<(Size, Text)>()
  sheet.read(bytes, ["room", "floor", "bed", "bunk"]).each_row(row => {
    room_name = row.label("room")
    name = row.label("bed")
    floor = floor_in(row)
    is_low = is_low_bunk(row)

    room: Size = room_by_key.get_or_insert(sheet.key(room_name), rooms.size)
    if room == rooms.size {
      rooms.push(Room { name: room_name, is_ground: floor is :numbered(0), beds: [] })
      floors.push(floor)
    }

    if floors[room] != floor {
      fail BadRow { message: "an earlier row has room {room_name} on another floor" }
    }

    if not seen.add((room, sheet.key(name))) {
      fail BadRow { message: "room {room_name} already has a bed {name}" }
    }

    rooms[room].beds.push(beds.size)
    beds.push(Bed { room, name, is_low })
  })

  Building { rooms, beds }
}

fn floor_in(row: Row) -> Floor {
  floor = sheet.key(row.cell("floor"))
  if floor == "ground" { return :numbered(0) }
  if floor == "upper" { return :upper }
  number = floor.to_u64() else fail row.unexpected("floor", "ground, upper or a number")
  :numbered(number)
}

fn is_low_bunk(row: Row) -> Bool {
  match sheet.key(row.cell("bunk")) {
    "low" => true
    "high" => false
    else => fail row.unexpected("bunk", "low or high")
  }
}
