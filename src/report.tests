import ./cases { Variety }
import ./model { Case }
import ./plan as plans
import ./samples { hostel_of, requests_of }

fn report_on(rooms: Str, pupils: [Text], beds: [Size], rows: [Text] = []) -> Text {
  hostel = hostel_of(rooms, pupils)
  requests = requests_of(hostel, rows)
  for_matron(
    plans.approve(hostel, requests, beds) else panic("the test's plan is allowed"),
    requests,
  )
}

test "names each room in which a newcomer has no senior" {
  pupils: List<Text> = [
    "A,1,new", "B,2,senior",
    "C,1,new", "D,1,new", "Unwilling,6",
    "E,1,new", "F,4,new", "Too young,4,senior",
    "G,3",
  ]
  expect report_on("ll lll lll l", pupils, [0, 1, 2, 3, 4, 5, 6, 7, 8])
    .contains("\nRooms with newcomers who have no senior: 2\n  Room R1  C; D\n  Room R2  F\n\n")
}

test "lists who has to move" {
  report = report_on("lh lh", ["A,2,,,,,R0,1", "B,2,,,,,R0,2", "C,2,,,,,R1,2", "D,2"], [1, 2, 3, 0])
  expect report.contains("\nSettled girls who change rooms: 1\n  B  from R0 to R1\n\n")
  expect report.contains(
    "\nSettled girls who only change beds: 1\n  A  from bed 1 to bed 2 in R0\n"
  )
}

// A, B and C are in one room, and D, E and F in the other.
fn report_on_friends(rows: [Text]) -> Text {
  pupils: List<Text> = ["A,2,,,,D;B;E", "B,2,,,,A", "C,2,,,,F", "D,2,,,,A", "E,2,,,,A", "F,2"]
  report_on("lll lll", pupils, [0, 1, 2, 3, 4, 5], rows)
}

test "two girls would rather be together if each ranks the other above her roommates" {
  report = report_on_friends([])
  expect report.contains("\nGirls with someone they wished for: 2 of 5 (1 with their first wish)\n")
  expect report.contains("\nPairs who would both rather be together: 1\n  A (R0)  and D (R1)\n\n")
  expect report.contains("where one has a higher wish: 1\n  A (R0)  and E (R1)\n\n")
}

test "girls who are kept apart are never suggested to each other" {
  report = report_on_friends(each(["A,D;E"], ["D,A", "E,A"]))
  expect report.contains("\nPairs who would both rather be together: none\n")
  expect report.contains("where one has a higher wish: none\n\n")
}

test "ends with the fixed girls, in the order of the sheet" {
  expect report_on("lh lh", ["Zuri,2,,,,,,,r1", "B,2", "Amani,1,new,,,,,,R0,2"], [2, 0, 1])
    .ends_with("\n\nGirls fixed by the matron: 2\n  Zuri   in R1\n  Amani  in R0, bed 2\n")
  expect report_on("l", ["A,2"], [0]).ends_with("\n\nGirls fixed by the matron: none\n")
}

// Reads a section as the matron would, and checks the count beside its title.
fn rows_under(title: Str, report: Str) -> List<Text> {
  part = report.split_text("\n\n").first_where(part => part.starts_with(title))
    else panic("the report has this section")
  rows = part.lines()[1..].map(line => line.words().map(word => "{word}").join(" "))
  expect part.lines()[0] == if rows.is_empty() { "{title}: none" } else { "{title}: {rows.size}" }
  rows
}

fn expected_rooms(case: Case, rooms: [Size]) -> List<Text> {
  pupils = case.hostel.pupils
  var rows = List<Text>()
  for room in 0..case.hostel.rooms.size {
    inside = List
      .filled_by(pupils.size, girl => girl)
      .filter(girl => rooms[girl] == room)
      .map(girl => pupils[girl])
    alone = inside.filter(
      pupil => pupil.role is :newcomer
        and not inside.any(older => older.role is :senior and older.year > pupil.year)
    )
    if not alone.is_empty() {
      rows.push("Room R{room} {alone.map(pupil => pupil.name).join("; ")}")
    }
  }

  rows
}

fn expected_pairs(case: Case, rooms: [Size]) -> List<Text> {
  var rows = List<Text>()
  for girl in 0..rooms.size {
    for friend in girl + 1..rooms.size {
      if case.requests.pairs.has_any(Set.of([(girl, friend), (friend, girl)])) { continue }
      if case.ranks_above_roommates(rooms, girl, friend)
          and case.ranks_above_roommates(rooms, friend, girl) {
        rows.push("G{girl} (R{rooms[girl]}) and G{friend} (R{rooms[friend]})")
      }
    }
  }

  rows
}

test "the printed report has exactly the rooms, the pairs and the moves, for any plan" {
  case = each(Variety.all).case(each(0..100))
  for beds in case.every_plan().first_items(20) {
    plan = plans.approve(case.hostel, case.requests, beds) else panic("the model allows it")
    report = for_matron(plan, case.requests)
    rooms = beds.map(bed => case.hostel.beds[bed].room)
    expect rows_under("Rooms with newcomers who have no senior", report)
      == expected_rooms(case, rooms)
    expect rows_under("Pairs who would both rather be together", report)
      == expected_pairs(case, rooms)
    expect rows_under("Settled girls who change rooms", report).size == case.moves(beds)
  }
}
