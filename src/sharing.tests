import ./cases { Variety }
import ./samples { hostel_of }

// Each girl is given as her needs and her fixed place. Their order mustn't matter.
fn could_share(rooms: Str, girl: (Text, Text), friend: (Text, Text)) -> Bool {
  hostel = hostel_of(rooms, ["A,2,,,{girl.0},,,,{girl.1}", "B,2,,,{friend.0},,,,{friend.1}"])
  answer = can_share(hostel, hostel.pupils[0], hostel.pupils[1])
  expect can_share(hostel, hostel.pupils[1], hostel.pupils[0]) == answer
  answer
}

test "two girls need two open beds in one room" {
  expect could_share("l lh", ("", ""), ("", ""))
  expect not could_share(each("l l", "lhx l"), ("", ""), ("", ""))
}

test "one room has to meet the needs of both" {
  expect could_share("lh lhl", ("low", ""), ("low", ""))
  expect not could_share("lh lhlx", ("low", ""), ("low", ""))
  expect could_share("ll LH", ("low", ""), ("ground", ""))
  expect not could_share("ll HH", ("low", ""), ("ground", ""))
}

test "it has to keep the fixes of both" {
  expect not could_share("LH lh", ("", "R0"), ("", "R1"))
  expect not could_share("LH lh", ("ground", ""), ("", "R1"))
  expect not could_share("L lh", ("", "R0"), ("", ""))
  expect not could_share("LH lh", ("", "R0,1"), ("low", ""))
  expect could_share("LH lh", ("", each("R0", "R0,2")), ("low", ""))
}

test "two girls can share exactly when some plan for them alone has them in one room" {
  case = each(Variety.all).case(each(0..200))
  pupils = case.hostel.pupils
  for girl in 0..pupils.size {
    for friend in 0..girl {
      expect can_share(case.hostel, pupils[girl], pupils[friend]) == case.could_share(girl, friend)
    }
  }
}
