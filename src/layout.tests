import ./samples { hostel_of, requests_of }

fn shortage_in(rooms: Str, pupils: [Text]) -> Shortage? {
  hostel = hostel_of(rooms, pupils)
  Layout(hostel, requests_of(hostel, [])).shortage()
}

test "names the kind of bed that runs out" {
  expect shortage_in("LH l", ["A,1,,,low;ground", "B,1,,,low", "C,1,,,ground"]) is none
  expect shortage_in("H l", ["A,1,,,low;ground"])
    == Shortage { kind: :low_on_ground, girls: 1, beds: 0 }
  expect shortage_in("LH", ["A,1,,,low", "B,1,,,low"]) == Shortage { kind: :low, girls: 2, beds: 1 }
  expect shortage_in("l", ["A,1,,,ground"]) == Shortage { kind: :ground, girls: 1, beds: 0 }
  expect shortage_in("L hh", ["A,1,,,low", "B,1,,,ground"])
    == Shortage { kind: :low_or_ground, girls: 2, beds: 1 }
  expect shortage_in("L", ["A,1", "B,1"]) == Shortage { kind: :any_bed, girls: 2, beds: 1 }
}

test "a shortage counts only open beds" {
  expect shortage_in("llxh", ["A,1,,,low", "B,1,,,low"])
    == Shortage { kind: :low, girls: 2, beds: 1 }
  expect shortage_in("lhx hx", ["A,1", "B,1"]) == Shortage { kind: :any_bed, girls: 2, beds: 1 }
}

test "a room admits only those whom it suits" {
  hostel = hostel_of("LHH l", ["A,1,,,low", "B,1,,,low", "C,1,,,ground", "D,1"])
  var layout = Layout(hostel, requests_of(hostel, ["A,D"]))
  expect not layout.can_enter(2, 1)
  layout.enter(0, 0)
  expect not layout.can_enter(1, 0) and layout.can_enter(2, 0) and not layout.can_enter(3, 0)
  layout.enter(1, 1)
  expect not layout.can_enter(3, 1)
  layout.leave(0)
  expect layout.can_enter(3, 0)
}

test "the last low bunk is held for the girl who needs it" {
  hostel = hostel_of("l h", ["A,1", "B,1,,,low"])
  var layout = Layout(hostel, requests_of(hostel, []))
  expect layout.can_enter(0, 0) and not layout.can_spare(0, 0) and layout.can_spare(0, 1)
}
