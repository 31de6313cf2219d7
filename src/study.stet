// The hours at which a girl studies, and how badly two girls' hours fit in one room.

const minutes_in_day = 24 * 60
const minutes_in_slot = 30

// Has a bit for each half hour of the day in which she studies. With none, any hours suit her.
pub type Hours { slots: u64 = 0 }

pub Hours is Equal

// Reads spans such as "19:00-21:30". One that ends before it starts runs past midnight.
pub fn parse(spans: [Text]) -> Hours? {
  var slots: u64 = 0
  for span in spans {
    (from, to) = span.replace("–", "-").cut('-')
    start = try minute_of_day(from)
    length = ((try minute_of_day(try to)) - start).floor_mod(minutes_in_day)
    if length == 0 { return none }
    for minute in start..start + length {
      slots |= u64(1) << (minute % minutes_in_day / minutes_in_slot)
    }
  }

  Hours { slots }
}

fn minute_of_day(time: Str) -> Int? {
  (hour_digits, some(minute_digits)) = time.trim().cut(':') else return none
  hour = try hour_digits.to_u64()
  minute = try minute_digits.to_u64()
  if minute_digits.size != 2 or minute > 59 or hour > 24 or (hour == 24 and minute > 0) {
    return none
  }

  Int(hour) * 60 + Int(minute)
}

// Counts the half hours in which one of them studies and the other doesn't.
pub fn Hours.clash(self, other: Hours) -> Int {
  if @slots == 0 or other.slots == 0 { 0 } else { (@slots ^ other.slots).count_ones() }
}
