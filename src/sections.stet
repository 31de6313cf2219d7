// How a section is laid out, in the report or on the wall.
import unicode
import ./plan { Plan }

pub fn section(title: Str, rows: [List<Text>]) -> Text {
  claim if not rows.is_empty() {
    result.bytes
      == "\n{title}: {rows.size}\n".bytes
        + unicode.format_table(rows, []).lines().flat_map(line => "  {line}\n".bytes)
  }

  if rows.is_empty() { return "\n{title}: none\n" }
  var text = "\n{title}: {rows.size}\n"
  for line in unicode.format_table(rows, []).lines() { text.add("  {line}\n") }
  text
}

pub spec fn is_row_for(row: [Text], plan: Plan, girl: Size, friend: Size) -> Bool {
  girl < friend < plan.beds.size
    and row.size == 2
    and row[0] == "{plan.hostel.pupils[girl].name} ({plan.hostel.rooms[plan.room_of(girl)].name})"
    and row[1]
      == "and {plan.hostel.pupils[friend].name} ({plan.hostel.rooms[plan.room_of(friend)].name})"
}

pub fn pair_rows(plan: Plan, pairs: [(Size, Size)]) -> List<List<Text>> {
  proved require every pair in pairs { pair.0 < pair.1 < plan.beds.size }
  claim result.size == pairs.size
  claim every at, pair in pairs { is_row_for(result[at], plan, pair.0, pair.1) }

  pairs.map(((girl, friend)) => [with_room(plan, girl), "and {with_room(plan, friend)}"])
}

fn with_room(plan: Plan, girl: Size) -> Text {
  "{plan.hostel.pupils[girl].name} ({plan.hostel.rooms[plan.room_of(girl)].name})"
}
