fn clash(first: [Text], second: [Text]) -> Int? { (try parse(first)).clash(try parse(second)) }

expect clash(["19:00-21:00"], ["19:00 – 21:00"]) == 0
expect clash(["19:00-21:00"], ["20:00-22:00"]) == 4
expect clash(["19:00-21:00"], ["19:10-21:01"]) == 1
expect clash(["19:00-21:00"], ["5:00-6:00", "19:00-21:00"]) == 2
expect clash(["23:00-1:00"], ["23:00-24:00"]) == 2
expect clash(["19:00-21:00"], []) == 0

test "refuses what isn't a span of the clock" {
  span = each("evening", "19:00", "7-9", "19:00-19:00", "19:60-21:00", "19:0-21:00", "23:00-24:30")
  expect parse([span]) is none
}
