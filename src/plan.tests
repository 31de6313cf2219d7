import ./samples { hostel_of, requests_of }

// Beds 0 and 1 are on the ground floor, and the even ones are low.
fn is_approved(beds: [Size]) -> Bool {
  hostel = hostel_of("LH lhl", ["Asha,2,,,low", "Neema,2,,,ground", "Zuri,2"])
  approve(hostel, requests_of(hostel, ["Zuri,Asha"]), beds) is not none
}

expect is_approved([0, 1, 3])
expect is_approved([2, 0, 1])

test "every girl has a bed of her own" {
  expect not is_approved([0, 1])
  expect not is_approved([0, 1, 3, 4])
  expect not is_approved([0, 1, 5])
  expect not is_approved([2, 1, 1])
}

test "a need that isn't met is refused" {
  expect not is_approved([3, 0, 1])
  expect not is_approved([0, 2, 3])
}

test "a request that isn't honored is refused" { expect not is_approved([2, 0, 4]) }

test "a closed bed is refused" {
  hostel = hostel_of("lxl", ["Asha,2,,,,,R0,1"])
  expect approve(hostel, requests_of(hostel, []), [0]) is none
  expect approve(hostel, requests_of(hostel, []), [1]) is not none
}

test "a fix that isn't kept is refused" {
  hostel = hostel_of("ll ll", ["Asha,2,,,,,,,R0", "Neema,2,,,,,,,R1,2"])
  (asha, neema) = (each(0..4), each(0..4))
  expect (approve(hostel, requests_of(hostel, []), [asha, neema]) is not none)
    == (asha < 2 and neema == 3)
}
