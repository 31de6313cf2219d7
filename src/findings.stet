// What the matron and the girls have to be told about a plan. This is worked out from the finished
// plan, and not from the search's own bookkeeping. The bed lists use it, so it's given no requests.
import ./plan { Plan }

pub spec fn is_looked_after(plan: Plan, girl: Int) -> Bool {
  pupils = plan.hostel.pupils
  0 <= girl < pupils.size and any other in 0..pupils.size {
    plan.room_of(other) == plan.room_of(girl)
      and pupils[other].role is :senior
      and pupils[other].year > pupils[girl].year
  }
}

// Returns the newcomers who have no willing senior from a later year in their room.
pub fn without_a_senior(plan: Plan) -> List<Size> {
  claim every girl in result { girl < plan.beds.size }
  claim every girl in 0..plan.beds.size {
    result.has(girl)
      == (plan.hostel.pupils[girl].role is :newcomer and not is_looked_after(plan, girl))
  }

  var newcomers = List<Size>()
  for girl, pupil in plan.hostel.pupils {
    if pupil.role is :newcomer and not has_a_senior(plan, girl) { newcomers.push(girl) }
  }

  newcomers
}

fn has_a_senior(plan: Plan, girl: Size) -> Bool {
  require girl < plan.beds.size
  claim result == is_looked_after(plan, girl)

  newcomer = plan.hostel.pupils[girl]
  for other, pupil in plan.hostel.pupils {
    if pupil.can_look_after(newcomer) and plan.room_of(other) == plan.room_of(girl) { return true }
  }

  false
}

// Whether she is a senior to some newcomer in her room.
pub fn is_acting_senior(plan: Plan, girl: Size) -> Bool {
  require girl < plan.beds.size
  claim result
    == (plan.hostel.pupils[girl].role is :senior and any other, pupil in plan.hostel.pupils {
      pupil.role is :newcomer
        and pupil.year < plan.hostel.pupils[girl].year
        and plan.room_of(other) == plan.room_of(girl)
    })

  senior = plan.hostel.pupils[girl]
  if senior.role is not :senior { return false }
  for other, pupil in plan.hostel.pupils {
    if pupil.role is :newcomer
        and senior.can_look_after(pupil)
        and plan.room_of(other) == plan.room_of(girl) {
      return true
    }
  }

  false
}

// She wished for her friend, and neither that friend nor anyone that she ranked higher is with her.
spec fn ranks_above_her_roommates(plan: Plan, girl: Int, friend: Int) -> Bool {
  0 <= girl < plan.beds.size and any rank in 0..plan.hostel.pupils[girl].wishes.size {
    plan.hostel.pupils[girl].wishes[rank] == friend and every higher in 0..=rank {
      plan.room_of(plan.hostel.pupils[girl].wishes[higher]) != plan.room_of(girl)
    }
  }
}

pub spec fn would_both_rather(plan: Plan, girl: Size, friend: Size) -> Bool {
  ranks_above_her_roommates(plan, girl, friend) and ranks_above_her_roommates(plan, friend, girl)
}

// Returns each two girls who rank one another above everyone in their own rooms.
pub fn rather_together(plan: Plan) -> List<(Size, Size)> {
  claim every pair in result { pair.0 < pair.1 < plan.beds.size }
  claim every girl in 0..plan.beds.size {
    every friend in 0..plan.beds.size {
      result.has((girl, friend)) == (girl < friend and would_both_rather(plan, girl, friend))
    }
  }

  parted_friends(plan).filter(
    ((girl, friend)) => would_rather(plan, girl, friend) and would_rather(plan, friend, girl)
  )
}

// Returns each two girls who wished for one another but are in different rooms.
pub fn parted_friends(plan: Plan) -> List<(Size, Size)> {
  claim every pair in result { pair.0 < pair.1 < plan.beds.size }
  claim every girl in 0..plan.beds.size {
    every friend in 0..plan.beds.size {
      result.has((girl, friend)) == (girl < friend and are_parted(plan, girl, friend))
    }
  }

  var pairs = List<(Size, Size)>()
  for girl in 0..plan.beds.size {
    invariant every a in 0..plan.beds.size {
      every b in 0..plan.beds.size {
        pairs.has((a, b)) == (a < girl and a < b and are_parted(plan, a, b))
      }
    }

    pairs.extend(pairs_led_by(plan, girl))
  }

  pairs
}

// Returns the pairs of parted friends in which she's the earlier, in the order of the sheet.
fn pairs_led_by(plan: Plan, girl: Size) -> List<(Size, Size)> {
  require girl < plan.beds.size
  claim every pair in result { pair.0 == girl and girl < pair.1 < plan.beds.size }
  claim every friend in 0..plan.beds.size {
    result.has((girl, friend)) == (girl < friend and are_parted(plan, girl, friend))
  }

  wishes = plan.hostel.pupils[girl].wishes
  friends = wishes.filter(friend => girl < friend and are_parted(plan, girl, friend)).sorted()
  friends.map(friend => (girl, friend))
}

fn are_parted(plan: Plan, girl: Size, friend: Size) -> Bool {
  plan.hostel.pupils[girl].wishes.has(friend)
    and plan.hostel.pupils[friend].wishes.has(girl)
    and plan.room_of(girl) != plan.room_of(friend)
}

fn would_rather(plan: Plan, girl: Size, friend: Size) -> Bool {
  require girl < plan.beds.size
  claim result == ranks_above_her_roommates(plan, girl, friend)

  for wish in plan.hostel.pupils[girl].wishes {
    if plan.room_of(wish) == plan.room_of(girl) { return false }
    if wish == friend { return true }
  }

  false
}
