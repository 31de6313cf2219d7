// The bed lists, which go up on the wall. They show no needs or moves, and no wishes but those of
// friends who would both rather be together. Nothing here is given the requests to be kept apart,
// and it has to stay that way.
import unicode
import ./findings
import ./hostel { Room }
import ./plan { Plan }
import ./sections { is_row_for, pair_rows, section }
import ./sharing

const friends_title = "Friends who asked to share"

pub fn bed_lists(plan: Plan) -> Text uses nothing {
  // Each room's list is printed once, then the friends, and nothing else is.
  claim result.bytes
    == "BED LISTS\n".bytes
      + range_list(0, plan.hostel.rooms.size).flat_map(room => room_list(plan, room).bytes)
      + friends_section(plan).bytes

  var text = "BED LISTS\n"
  for room in 0..plan.hostel.rooms.size { text.add(room_list(plan, room)) }
  text + friends_section(plan)
}

fn room_list(plan: Plan, room: Size) -> Text {
  require room < plan.hostel.rooms.size
  claim result == heading(plan.hostel.rooms[room]) + unicode.format_table(bed_lines(plan, room), [])

  heading(plan.hostel.rooms[room]) + unicode.format_table(bed_lines(plan, room), [])
}

fn heading(room: Room) -> Text {
  claim result.starts_with("\nRoom {room.name}")

  "\nRoom {room.name}{if room.is_ground { " (ground floor)" } else { "" }}\n"
}

spec fn has_name(line: [Text], name: Str) -> Bool { line.size == 4 and line[2] == name }

fn bed_lines(plan: Plan, room: Size) -> List<List<Text>> {
  require room < plan.hostel.rooms.size

  // No girl is left off her room's list, and she's shown in the bed that was checked for her.
  claim every girl, pupil in plan.hostel.pupils {
    if plan.room_of(girl) == room {
      any line in result {
        has_name(line, pupil.name) and line[0] == "  bed {plan.hostel.beds[plan.beds[girl]].name}"
      }
    }
  }

  // Nobody is shown in another room, or twice.
  claim every girl, pupil in plan.hostel.pupils {
    if every other, namesake in plan.hostel.pupils {
      other == girl or namesake.name != pupil.name
    } {
      every at, line in result {
        if has_name(line, pupil.name) {
          plan.room_of(girl) == room
            and every earlier in 0..at { not has_name(result[earlier], pupil.name) }
        }
      }
    }
  }

  plan.hostel.rooms[room].beds.map(bed => bed_line(plan, bed))
}

fn bed_line(plan: Plan, number: Size) -> List<Text> {
  require number < plan.hostel.beds.size
  claim result.size == if plan.beds.has(number) { 4 } else { 3 }
  claim result[0] == "  bed {plan.hostel.beds[number].name}"
  claim if plan.hostel.beds[number].is_closed { result.size == 3 and result[2] == "(closed)" }
  claim every girl, pupil in plan.hostel.pupils {
    if plan.beds[girl] == number { has_name(result, pupil.name) }
  }

  bed = plan.hostel.beds[number]
  place: List<Text> = ["  bed {bed.name}", if bed.is_low { "low" } else { "high" }]
  girl = plan.beds.find(number) else return place + [if bed.is_closed { "(closed)" } else { "-" }]
  pupil = plan.hostel.pupils[girl]
  role: Text = if pupil.role is :newcomer {
    ", new"
  } else if findings.is_acting_senior(plan, girl) {
    ", senior"
  } else {
    ""
  }

  place + [pupil.name, "year {pupil.year}{role}"]
}

fn friends_section(plan: Plan) -> Text {
  claim result
    == if friend_rows(plan).is_empty() { "" } else { section(friends_title, friend_rows(plan)) }

  rows = friend_rows(plan)
  if rows.is_empty() { "" } else { section(friends_title, rows) }
}

spec fn is_friends_row(row: [Text], plan: Plan, girl: Size, friend: Size) -> Bool {
  row.size == 3
    and is_row_for(row[..2], plan, girl, friend)
    and if sharing.has_a_room_for(
      plan.hostel,
      plan.hostel.pupils[girl],
      plan.hostel.pupils[friend],
    ) {
      row[2] == "waiting"
    } else {
      row[2] == "cannot share"
    }
}

// Two friends who are kept apart get the row that they'd have with no request. They know their own
// wishes and needs, so a missing row or a "cannot share" would tell them that there is one.
fn friend_rows(plan: Plan) -> List<List<Text>> {
  // Every two girls who would both rather be together have a row, and no others do.
  claim every friend in 0..plan.beds.size {
    every girl in 0..friend {
      if findings.would_both_rather(plan, girl, friend) {
        any row in result { is_friends_row(row, plan, girl, friend) }
      }
    }
  }

  claim every row in result {
    any friend in 0..plan.beds.size {
      any girl in 0..friend {
        is_friends_row(row, plan, girl, friend) and findings.would_both_rather(plan, girl, friend)
      }
    }
  }

  // No girl is shown to have wished for one who didn't wish for her.
  claim every row in result {
    any friend in 0..plan.beds.size {
      any girl in 0..friend {
        is_friends_row(row, plan, girl, friend)
          and plan.hostel.pupils[girl].wishes.has(friend)
          and plan.hostel.pupils[friend].wishes.has(girl)
      }
    }
  }

  pairs = findings.rather_together(plan)
  names = pair_rows(plan, pairs)
  rows = List.filled_by(pairs.size, at => names[at] + [standing(plan, pairs[at].0, pairs[at].1)])
  prove every at, pair in pairs { is_friends_row(rows[at], plan, pair.0, pair.1) }
  rows
}

fn standing(plan: Plan, girl: Size, friend: Size) -> Text {
  require girl < friend < plan.beds.size

  // Two girls are never told to stop hoping if any plan for these sheets could put them together.
  claim every other: Plan {
    if other.hostel == plan.hostel and other.room_of(girl) == other.room_of(friend) {
      result == "waiting"
    }
  }

  pupils = plan.hostel.pupils
  if sharing.can_share(plan.hostel, pupils[girl], pupils[friend]) {
    "waiting"
  } else {
    "cannot share"
  }
}
