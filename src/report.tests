import ./plan as plans
import ./samples { hostel_of, requests_of }

fn report_on(rooms: Str, pupils: [Text], beds: [Size], rows: [Text] = []) -> Text {
  hostel = hostel_of(rooms, pupils)
  requests = requests_of(hostel, rows)
  for_matron(
    plans.approve(hostel, requests, beds) else panic("the test's plan is allowed"),
    requests,
  )
}

test "names each room in which a newcomer has no senior" {
  pupils: List<Text> = [
    "A,1,new", "B,2,senior",
    "C,1,new", "D,1,new", "Unwilling,6",
    "E,1,new", "F,4,new", "Too young,4,senior",
    "G,3",
  ]
  expect report_on("ll lll lll l", pupils, [0, 1, 2, 3, 4, 5, 6, 7, 8])
    .contains("\nRooms with newcomers who have no senior: 2\n  Room R1  C; D\n  Room R2  F\n\n")
}

test "lists who has to move" {
  report = report_on("lh lh", ["A,2,,,,,R0,1", "B,2,,,,,R0,2", "C,2,,,,,R1,2", "D,2"], [1, 2, 3, 0])
  expect report.contains("\nSettled girls who change rooms: 1\n  B  from R0 to R1\n\n")
  expect report.contains(
    "\nSettled girls who only change beds: 1\n  A  from bed 1 to bed 2 in R0\n"
  )
}

// A, B and C are in one room, and D, E and F in the other.
fn report_on_friends(rows: [Text]) -> Text {
  pupils: List<Text> = ["A,2,,,,D;B;E", "B,2,,,,A", "C,2,,,,F", "D,2,,,,A", "E,2,,,,A", "F,2"]
  report_on("lll lll", pupils, [0, 1, 2, 3, 4, 5], rows)
}

test "two girls would rather be together if each ranks the other above her roommates" {
  report = report_on_friends([])
  expect report.contains("\nGirls with someone they wished for: 2 of 5 (1 with their first wish)\n")
  expect report.contains("\nPairs who would both rather be together: 1\n  A (R0)  and D (R1)\n\n")
  expect report.ends_with("where one has a higher wish: 1\n  A (R0)  and E (R1)\n")
}

test "girls who are kept apart are never suggested to each other" {
  report = report_on_friends(each(["A,D;E"], ["D,A", "E,A"]))
  expect report.contains("\nPairs who would both rather be together: none\n")
  expect report.ends_with("where one has a higher wish: none\n")
}
