import ./model { small_case }
import ./samples { hostel_of, requests_of }

fn rooms_for(rooms: Str, pupils: [Text], rows: [Text] = []) -> List<Size> {
  hostel = hostel_of(rooms, pupils)
  made = make_plan(hostel, requests_of(hostel, rows))
  made.beds.map(bed => hostel.beds[bed].room)
}

test "finds a plan whenever there is one" {
  case = small_case(each(0..400))
  made = make_plan(case.hostel, case.requests) catch refusal {
    expect refusal is not :gave_up
    expect case.every_plan().is_empty()
    return
  }

  expect made.beds.size == case.hostel.pupils.size and case.allows(made.beds)
}

expect rooms_for("", []) == []

test "settled girls stay where they are" {
  expect rooms_for("lh lh", ["A,2", "B,2,,,,,R0", "C,2,,,,,R1", "D,2,,,,,R0"]) == [1, 0, 1, 0]
}

test "a settled girl makes way for one who needs her room" {
  expect rooms_for("L l", ["A,2,,,,,R0", "B,2,,,ground"]) == [1, 0]
}

test "a request parts two settled girls, and only one of them moves" {
  rooms = rooms_for("lh lh", ["A,2,,,,B,R0", "B,2,,,,A,R0"], ["A,B"])
  expect rooms.sorted() == [0, 1]
}
