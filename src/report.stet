// The report, which is for the matron alone because it shows the girls' wishes. It gives no reason
// for a move, since the reason may be a request to be kept apart.
import ./apart { Requests }
import ./findings
import ./plan { Plan }
import ./sections { is_row_for, pair_rows, section }

const no_senior_title = "Rooms with newcomers who have no senior"
const pairs_title = "Pairs who would both rather be together"

pub fn for_matron(plan: Plan, requests: Requests) -> Text {
  claim result.contains(section(no_senior_title, rooms_without_a_senior(plan)))
  claim result.contains(section(pairs_title, keen_pairs(plan, requests)))

  "REPORT FOR THE MATRON (not for posting)\n\n{wishes_met(plan)}\n"
    + section(no_senior_title, rooms_without_a_senior(plan))
    + section(pairs_title, keen_pairs(plan, requests))
    + section("Settled girls who change rooms", room_changes(plan))
    + section("Settled girls who only change beds", bed_changes(plan))
    + section(
      "Other mutual wishes not met, where one has a higher wish",
      other_pairs(plan, requests),
    )
    + section("Girls fixed by the matron", fixed_girls(plan))
}

fn wishes_met(plan: Plan) -> Text {
  var wishing = 0, with_a_wish = 0, with_first_wish = 0
  for girl, pupil in plan.hostel.pupils {
    if not pupil.wishes.is_empty() { wishing += 1 }
    rank =
      pupil.wishes.find_where(friend => plan.room_of(friend) == plan.room_of(girl)) else continue
    with_a_wish += 1
    if rank == 0 { with_first_wish += 1 }
  }

  "Girls with someone they wished for: {with_a_wish} of {wishing} ({with_first_wish} with their first wish)"
}

spec fn is_keen_pair(plan: Plan, requests: Requests, girl: Size, friend: Size) -> Bool {
  findings.would_both_rather(plan, girl, friend)
    and not requests.pairs.has((girl, friend))
    and not requests.pairs.has((friend, girl))
}

fn keen_pairs(plan: Plan, requests: Requests) -> List<List<Text>> {
  // Every two girls who would both rather be together have a row, and no others do.
  claim every friend in 0..plan.beds.size {
    every girl in 0..friend {
      if is_keen_pair(plan, requests, girl, friend) {
        any row in result { is_row_for(row, plan, girl, friend) }
      }
    }
  }

  claim every row in result {
    any friend in 0..plan.beds.size {
      any girl in 0..friend {
        is_row_for(row, plan, girl, friend) and is_keen_pair(plan, requests, girl, friend)
      }
    }
  }

  pair_rows(plan, not_kept_apart(findings.rather_together(plan), requests))
}

fn other_pairs(plan: Plan, requests: Requests) -> List<List<Text>> {
  // The matron isn't prompted to put together two girls who are kept apart.
  claim every row in result {
    any friend in 0..plan.beds.size {
      any girl in 0..friend {
        is_row_for(row, plan, girl, friend)
          and not requests.pairs.has((girl, friend))
          and not requests.pairs.has((friend, girl))
      }
    }
  }

  keen = Set.of(findings.rather_together(plan))
  others = findings.parted_friends(plan).filter(pair => not keen.has(pair))
  pair_rows(plan, not_kept_apart(others, requests))
}

// Those who are kept apart are left out, or the matron might be moved to put them together.
fn not_kept_apart(pairs: [(Size, Size)], requests: Requests) -> List<(Size, Size)> {
  pairs.filter(((girl, friend)) => not requests.separates(girl, friend))
}

spec fn lacks_a_senior(plan: Plan, girl: Size) -> Bool {
  girl < plan.beds.size
    and plan.hostel.pupils[girl].role is :newcomer
    and not findings.is_looked_after(plan, girl)
}

spec fn is_row_for_room(row: [Text], plan: Plan, room: Size) -> Bool {
  room < plan.hostel.rooms.size
    and row.size == 2
    and row[0] == "Room {plan.hostel.rooms[room].name}"
    and row[1] == names_in(plan, findings.without_a_senior(plan), room).join("; ")
}

fn rooms_without_a_senior(plan: Plan) -> List<List<Text>> {
  // Each room in which a newcomer has no senior has a row, and no other room does.
  claim every girl in 0..plan.beds.size {
    if lacks_a_senior(plan, girl) {
      any row in result { is_row_for_room(row, plan, plan.room_of(girl)) }
    }
  }

  claim every row in result {
    any girl in 0..plan.beds.size {
      lacks_a_senior(plan, girl) and is_row_for_room(row, plan, plan.room_of(girl))
    }
  }

  newcomers = findings.without_a_senior(plan)
  var rows = List<List<Text>>()
  for number, room in plan.hostel.rooms {
    invariant every girl in 0..plan.beds.size {
      if lacks_a_senior(plan, girl) and plan.room_of(girl) < number {
        any row in rows { is_row_for_room(row, plan, plan.room_of(girl)) }
      }
    }

    names = names_in(plan, newcomers, number)
    if not names.is_empty() { rows.push(["Room {room.name}", names.join("; ")]) }
  }

  rows
}

// Returns the names of those of `girls` who are in this room.
fn names_in(plan: Plan, girls: [Size], room: Size) -> List<Text> {
  claim every girl in girls {
    if plan.room_of(girl) == room { result.has(plan.hostel.pupils[girl].name) }
  }

  claim every name in result {
    any girl in girls {
      plan.room_of(girl) == room and plan.hostel.pupils[girl].name == name
    }
  }

  girls.filter(girl => plan.room_of(girl) == room).map(girl => plan.hostel.pupils[girl].name)
}

fn room_changes(plan: Plan) -> List<List<Text>> {
  rooms = plan.hostel.rooms
  var rows = List<List<Text>>()
  for girl, pupil in plan.hostel.pupils {
    if pupil.home_room is some(home) and home != plan.room_of(girl) {
      rows.push([pupil.name, "from {rooms[home].name} to {rooms[plan.room_of(girl)].name}"])
    }
  }

  rows
}

fn bed_changes(plan: Plan) -> List<List<Text>> {
  beds = plan.hostel.beds
  var rows = List<List<Text>>()
  for girl, pupil in plan.hostel.pupils {
    room = plan.room_of(girl)
    if pupil.home_bed is some(own) and own != plan.beds[girl] and beds[own].room == room {
      change = "from bed {beds[own].name} to bed {beds[plan.beds[girl]].name}"
      rows.push([pupil.name, "{change} in {plan.hostel.rooms[room].name}"])
    }
  }

  rows
}

fn fixed_girls(plan: Plan) -> List<List<Text>> {
  var rows = List<List<Text>>()
  for pupil in plan.hostel.pupils {
    fix = pupil.fix else continue
    var place = "in {plan.hostel.rooms[fix.room].name}"
    if fix.bed is some(bed) { place.add(", bed {plan.hostel.beds[bed].name}") }
    rows.push([pupil.name, place])
  }

  rows
}
