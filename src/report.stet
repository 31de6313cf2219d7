// The report, which is for the matron alone because it shows the girls' wishes. It gives no reason
// for a move, since the reason may be a request to be kept apart.
import unicode
import ./findings
import ./plan { Plan }

pub fn for_matron(plan: Plan) -> Text {
  "REPORT FOR THE MATRON (not for posting)\n"
    + section("Rooms with newcomers who have no senior", rooms_without_a_senior(plan))
    + section("Settled girls who change rooms", room_changes(plan))
    + section("Settled girls who only change beds", bed_changes(plan))
}

fn section(title: Str, rows: [List<Text>]) -> Text {
  if rows.is_empty() { return "\n{title}: none\n" }
  var text = "\n{title}: {rows.size}\n"
  for line in unicode.format_table(rows, []).lines() { text.add("  {line}\n") }
  text
}

fn rooms_without_a_senior(plan: Plan) -> List<List<Text>> {
  newcomers = findings.without_a_senior(plan)
  var rows = List<List<Text>>()
  for number, room in plan.hostel.rooms {
    names = newcomers
      .filter(girl => plan.room_of(girl) == number)
      .map(girl => plan.hostel.pupils[girl].name)
    if not names.is_empty() { rows.push(["Room {room.name}", names.join("; ")]) }
  }

  rows
}

fn room_changes(plan: Plan) -> List<List<Text>> {
  rooms = plan.hostel.rooms
  var rows = List<List<Text>>()
  for girl, pupil in plan.hostel.pupils {
    if pupil.home_room is some(home) and home != plan.room_of(girl) {
      rows.push([pupil.name, "from {rooms[home].name} to {rooms[plan.room_of(girl)].name}"])
    }
  }

  rows
}

fn bed_changes(plan: Plan) -> List<List<Text>> {
  beds = plan.hostel.beds
  var rows = List<List<Text>>()
  for girl, pupil in plan.hostel.pupils {
    room = plan.room_of(girl)
    if pupil.home_bed is some(own) and own != plan.beds[girl] and beds[own].room == room {
      change = "from bed {beds[own].name} to bed {beds[plan.beds[girl]].name}"
      rows.push([pupil.name, "{change} in {plan.hostel.rooms[room].name}"])
    }
  }

  rows
}
