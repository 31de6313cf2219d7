// What the matron has to be told about a plan. This is worked out from the finished plan, and not
// from the search's own bookkeeping.
import ./plan { Plan }

spec fn is_looked_after(plan: Plan, girl: Int) -> Bool {
  pupils = plan.hostel.pupils
  0 <= girl < pupils.size and any other in 0..pupils.size {
    plan.room_of(other) == plan.room_of(girl)
      and pupils[other].role is :senior
      and pupils[other].year > pupils[girl].year
  }
}

// Returns the newcomers who have no willing senior from a later year in their room.
pub fn without_a_senior(plan: Plan) -> List<Size> {
  claim every girl in result { girl < plan.beds.size }
  claim every girl in 0..plan.beds.size {
    result.has(girl)
      == (plan.hostel.pupils[girl].role is :newcomer and not is_looked_after(plan, girl))
  }

  var newcomers = List<Size>()
  for girl, pupil in plan.hostel.pupils {
    if pupil.role is :newcomer and not has_a_senior(plan, girl) { newcomers.push(girl) }
  }

  newcomers
}

fn has_a_senior(plan: Plan, girl: Size) -> Bool {
  require girl < plan.beds.size
  claim result == is_looked_after(plan, girl)

  newcomer = plan.hostel.pupils[girl]
  for other, pupil in plan.hostel.pupils {
    if pupil.can_look_after(newcomer) and plan.room_of(other) == plan.room_of(girl) { return true }
  }

  false
}

// Whether she is a senior to some newcomer in her room.
pub fn is_acting_senior(plan: Plan, girl: Size) -> Bool {
  senior = plan.hostel.pupils[girl]
  if senior.role is not :senior { return false }
  for other, pupil in plan.hostel.pupils {
    if pupil.role is :newcomer
        and senior.can_look_after(pupil)
        and plan.room_of(other) == plan.room_of(girl) {
      return true
    }
  }

  false
}
