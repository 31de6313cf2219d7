// The bed lists, which go up on the wall. They show no needs or moves, and no wishes but those of
// friends who would both rather be together. Nothing here is given the requests to be kept apart,
// and it has to stay that way.
import unicode
import ./findings
import ./hostel { Room }
import ./plan { Plan }
import ./sections { pair_rows, section }
import ./sharing

const friends_title = "Friends who asked to share"

pub fn bed_lists(plan: Plan) -> Text uses nothing {
  // Each room's list is printed once, then the friends, and nothing else is.
  claim result.bytes
    == "BED LISTS\n".bytes
      + range_list(0, plan.hostel.rooms.size).flat_map(room => room_list(plan, room).bytes)
      + friends_section(plan).bytes

  var text = "BED LISTS\n"
  for room in 0..plan.hostel.rooms.size { text.add(room_list(plan, room)) }
  text + friends_section(plan)
}

fn room_list(plan: Plan, room: Size) -> Text {
  require room < plan.hostel.rooms.size
  claim result == heading(plan.hostel.rooms[room]) + unicode.format_table(bed_lines(plan, room), [])

  heading(plan.hostel.rooms[room]) + unicode.format_table(bed_lines(plan, room), [])
}

fn heading(room: Room) -> Text {
  claim result.starts_with("\nRoom {room.name}")

  "\nRoom {room.name}{if room.is_ground { " (ground floor)" } else { "" }}\n"
}

spec fn has_name(line: [Text], name: Str) -> Bool { line.size == 4 and line[2] == name }

fn bed_lines(plan: Plan, room: Size) -> List<List<Text>> {
  require room < plan.hostel.rooms.size

  // No girl is left off her room's list, and she's shown in the bed that was checked for her.
  claim every girl, pupil in plan.hostel.pupils {
    if plan.room_of(girl) == room {
      any line in result {
        has_name(line, pupil.name) and line[0] == "  bed {plan.hostel.beds[plan.beds[girl]].name}"
      }
    }
  }

  // Nobody is shown in another room, or twice.
  claim every girl, pupil in plan.hostel.pupils {
    if every other, namesake in plan.hostel.pupils {
      other == girl or namesake.name != pupil.name
    } {
      every at, line in result {
        if has_name(line, pupil.name) {
          plan.room_of(girl) == room
            and every earlier in 0..at { not has_name(result[earlier], pupil.name) }
        }
      }
    }
  }

  plan.hostel.rooms[room].beds.map(bed => bed_line(plan, bed))
}

fn bed_line(plan: Plan, number: Size) -> List<Text> {
  require number < plan.hostel.beds.size
  claim result.size == if plan.beds.has(number) { 4 } else { 3 }
  claim result[0] == "  bed {plan.hostel.beds[number].name}"
  claim if plan.hostel.beds[number].is_closed { result.size == 3 and result[2] == "(closed)" }
  claim every girl, pupil in plan.hostel.pupils {
    if plan.beds[girl] == number { has_name(result, pupil.name) }
  }

  bed = plan.hostel.beds[number]
  place: List<Text> = ["  bed {bed.name}", if bed.is_low { "low" } else { "high" }]
  girl = plan.beds.find(number) else return place + [if bed.is_closed { "(closed)" } else { "-" }]
  pupil = plan.hostel.pupils[girl]
  role: Text = if pupil.role is :newcomer {
    ", new"
  } else if findings.is_acting_senior(plan, girl) {
    ", senior"
  } else {
    ""
  }

  place + [pupil.name, "year {pupil.year}{role}"]
}

fn friends_section(plan: Plan) -> Text {
  rows = friend_rows(plan)
  if rows.is_empty() { "" } else { section(friends_title, rows) }
}

// Two friends who are kept apart get the row that they'd have with no request. They know their own
// wishes and needs, so a missing row or a "cannot share" would tell them that there is one.
fn friend_rows(plan: Plan) -> List<List<Text>> {
  pairs = findings.rather_together(plan)
  names = pair_rows(plan, pairs)
  List.filled_by(pairs.size, at => names[at] + [standing(plan, pairs[at].0, pairs[at].1)])
}

fn standing(plan: Plan, girl: Size, friend: Size) -> Text {
  pupils = plan.hostel.pupils
  if sharing.can_share(plan.hostel, pupils[girl], pupils[friend]) {
    "waiting"
  } else {
    "cannot share"
  }
}
