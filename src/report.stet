// The report, which is for the matron alone because it shows the girls' wishes. It gives no reason
// for a move, since the reason may be a request to be kept apart.
import unicode
import ./apart { Requests }
import ./findings
import ./plan { Plan }

pub fn for_matron(plan: Plan, requests: Requests) -> Text {
  keen = findings.rather_together(plan, requests)
  keen_set = Set.of(keen)
  others = findings.parted_friends(plan, requests).filter(pair => not keen_set.has(pair))
  "REPORT FOR THE MATRON (not for posting)\n\n{wishes_met(plan)}\n"
    + section("Rooms with newcomers who have no senior", rooms_without_a_senior(plan))
    + section("Pairs who would both rather be together", pair_rows(plan, keen))
    + section("Settled girls who change rooms", room_changes(plan))
    + section("Settled girls who only change beds", bed_changes(plan))
    + section("Other mutual wishes not met, where one has a higher wish", pair_rows(plan, others))
}

fn wishes_met(plan: Plan) -> Text {
  var wishing = 0, with_a_wish = 0, with_first_wish = 0
  for girl, pupil in plan.hostel.pupils {
    if not pupil.wishes.is_empty() { wishing += 1 }
    rank =
      pupil.wishes.find_where(friend => plan.room_of(friend) == plan.room_of(girl)) else continue
    with_a_wish += 1
    if rank == 0 { with_first_wish += 1 }
  }

  "Girls with someone they wished for: {with_a_wish} of {wishing} ({with_first_wish} with their first wish)"
}

fn pair_rows(plan: Plan, pairs: [(Size, Size)]) -> List<List<Text>> {
  pairs.map(((girl, friend)) => [with_room(plan, girl), "and {with_room(plan, friend)}"])
}

fn with_room(plan: Plan, girl: Size) -> Text {
  "{plan.hostel.pupils[girl].name} ({plan.hostel.rooms[plan.room_of(girl)].name})"
}

fn section(title: Str, rows: [List<Text>]) -> Text {
  if rows.is_empty() { return "\n{title}: none\n" }
  var text = "\n{title}: {rows.size}\n"
  for line in unicode.format_table(rows, []).lines() { text.add("  {line}\n") }
  text
}

fn rooms_without_a_senior(plan: Plan) -> List<List<Text>> {
  newcomers = findings.without_a_senior(plan)
  var rows = List<List<Text>>()
  for number, room in plan.hostel.rooms {
    names = newcomers
      .filter(girl => plan.room_of(girl) == number)
      .map(girl => plan.hostel.pupils[girl].name)
    if not names.is_empty() { rows.push(["Room {room.name}", names.join("; ")]) }
  }

  rows
}

fn room_changes(plan: Plan) -> List<List<Text>> {
  rooms = plan.hostel.rooms
  var rows = List<List<Text>>()
  for girl, pupil in plan.hostel.pupils {
    if pupil.home_room is some(home) and home != plan.room_of(girl) {
      rows.push([pupil.name, "from {rooms[home].name} to {rooms[plan.room_of(girl)].name}"])
    }
  }

  rows
}

fn bed_changes(plan: Plan) -> List<List<Text>> {
  beds = plan.hostel.beds
  var rows = List<List<Text>>()
  for girl, pupil in plan.hostel.pupils {
    room = plan.room_of(girl)
    if pupil.home_bed is some(own) and own != plan.beds[girl] and beds[own].room == room {
      change = "from bed {beds[own].name} to bed {beds[plan.beds[girl]].name}"
      rows.push([pupil.name, "{change} in {plan.hostel.rooms[room].name}"])
    }
  }

  rows
}
