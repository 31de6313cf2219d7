import random
import ./cases { Variety }
import ./model { Case }

fn has_its_seniors(case: Case, staffing: Staffing, rooms: [Size]) -> Bool {
  var senior_years = List.filled(staffing.years.size, 0)
  for girl, pupil in case.hostel.pupils {
    if pupil.role is :senior {
      senior_years[rooms[girl]] = max(senior_years[rooms[girl]], pupil.year)
    }
  }

  List
    .filled_by(staffing.years.size, room => room)
    .all(room => senior_years[room] >= staffing.years[room])
}

test "no plan with this staffing has a lower score, and it's a plan but for what's overlooked" {
  seed = each(0..500)
  case = each(Variety.all).case(seed)
  pupils = case.hostel.pupils
  var rng = random.new(seed), layout = Layout(case.hostel, case.requests)
  for girl, pupil in pupils {
    if pupil.fix is some(fix) { layout.enter(girl, fix.room) }
  }

  staffing = Staffing {
    years: case.hostel.rooms.map(_ => if rng.chance(0.3) { rng.below(4) } else { 0 }),
  }

  barred: List<(Size, Size)> = if layout.room_of.first() is some(none) { [(0, 0)] } else { [] }
  plans = case.every_plan()
    .map(beds => case.rooms(beds))
    .filter(
      rooms => has_its_seniors(case, staffing, rooms) and (barred.is_empty() or rooms[0] != 0)
    )
  lowest = plans.map(rooms => score_of(case.hostel, staffing, rooms)).min()
  filled = fill(layout, staffing, barred) else {
    expect lowest is none
    return
  }

  if lowest is some(score) { expect filled.score <= score }
  if case.requests.pairs.is_empty()
      and not pupils.any(pupil => pupil.role is :senior and pupil.needs.low_bunk) {
    expect plans.has(filled.room_of)
  }
}
