// A bed for every girl, and the rules that it has to keep. The search may propose anything, but
// only what `approve` lets through can be printed.
import ./apart { Requests }
import ./hostel { Hostel }

// `beds` has each girl's bed. A Plan holds no requests, so nothing made from it can show one.
pub type Plan { pub readonly hostel: Hostel, pub readonly beds: List<Size> }
  claim has_a_bed_each(@hostel, @beds)
  claim no_bed_is_shared(@beds)
  claim needs_are_met(@hostel, @beds)
  claim beds_are_open(@hostel, @beds)
  claim fixes_are_kept(@hostel, @beds)

pub spec fn has_a_bed_each(hostel: Hostel, beds: [Size]) -> Bool {
  beds.size == hostel.pupils.size and every bed in beds { bed < hostel.beds.size }
}

spec fn no_bed_is_shared(beds: [Size]) -> Bool {
  every girl in 0..beds.size {
    every other in 0..girl { beds[girl] != beds[other] }
  }
}

spec fn needs_are_met(hostel: Hostel, beds: [Size]) -> Bool {
  has_a_bed_each(hostel, beds) and every girl in 0..beds.size {
    (not hostel.pupils[girl].needs.low_bunk or hostel.beds[beds[girl]].is_low)
      and (not hostel.pupils[girl].needs.ground_floor
        or hostel.rooms[hostel.beds[beds[girl]].room].is_ground)
  }
}

spec fn beds_are_open(hostel: Hostel, beds: [Size]) -> Bool {
  has_a_bed_each(hostel, beds) and every bed in beds { not hostel.beds[bed].is_closed }
}

spec fn fixes_are_kept(hostel: Hostel, beds: [Size]) -> Bool {
  has_a_bed_each(hostel, beds) and every girl in 0..beds.size {
    if hostel.pupils[girl].fix is some(fix) {
      hostel.beds[beds[girl]].room == fix.room and (fix.bed is none or fix.bed == beds[girl])
    }
  }
}

spec fn requests_are_honored(hostel: Hostel, requests: Requests, beds: [Size]) -> Bool {
  has_a_bed_each(hostel, beds) and every pair in requests.pairs {
    pair.0 < beds.size
      and pair.1 < beds.size
      and hostel.beds[beds[pair.0]].room != hostel.beds[beds[pair.1]].room
  }
}

pub spec fn keeps_the_rules(hostel: Hostel, requests: Requests, beds: [Size]) -> Bool {
  has_a_bed_each(hostel, beds)
    and no_bed_is_shared(beds)
    and needs_are_met(hostel, beds)
    and beds_are_open(hostel, beds)
    and fixes_are_kept(hostel, beds)
    and requests_are_honored(hostel, requests, beds)
}

pub fn approve(hostel: Hostel, requests: Requests, beds: [Size]) -> Plan? {
  claim (result is not none) == keeps_the_rules(hostel, requests, beds)
  claim if result is some(plan) { plan.hostel == hostel and plan.beds == beds }

  if beds.size != hostel.pupils.size or beds.any(bed => bed >= hostel.beds.size) { return none }
  if has_shared_bed(beds) or has_unmet_need(hostel, beds) { return none }
  if beds.any(bed => hostel.beds[bed].is_closed) { return none }
  if has_broken_fix(hostel, beds) or has_broken_request(hostel, requests, beds) { return none }
  Plan { hostel, beds }
}

fn has_shared_bed(beds: [Size]) -> Bool {
  claim result == not no_bed_is_shared(beds)

  for girl, bed in beds {
    if beds[..girl].has(bed) { return true }
  }

  false
}

fn has_unmet_need(hostel: Hostel, beds: [Size]) -> Bool {
  proved require has_a_bed_each(hostel, beds)
  claim result == not needs_are_met(hostel, beds)

  for girl, pupil in hostel.pupils {
    bed = hostel.beds[beds[girl]]
    if pupil.needs.low_bunk and not bed.is_low { return true }
    if pupil.needs.ground_floor and not hostel.rooms[bed.room].is_ground { return true }
  }

  false
}

fn has_broken_fix(hostel: Hostel, beds: [Size]) -> Bool {
  proved require has_a_bed_each(hostel, beds)
  claim result == not fixes_are_kept(hostel, beds)

  for girl, pupil in hostel.pupils {
    fix = pupil.fix else continue
    if hostel.beds[beds[girl]].room != fix.room { return true }
    if fix.bed is some(bed) and bed != beds[girl] { return true }
  }

  false
}

fn has_broken_request(hostel: Hostel, requests: Requests, beds: [Size]) -> Bool {
  proved require has_a_bed_each(hostel, beds)
  claim result == not requests_are_honored(hostel, requests, beds)

  for (girl, other) in requests.pairs {
    if girl >= beds.size or other >= beds.size { return true }
    if hostel.beds[beds[girl]].room == hostel.beds[beds[other]].room { return true }
  }

  false
}

pub fn Plan.room_of(self, girl: Size) -> Size {
  require girl < @beds.size

  // The findings and their claims both rely on this, so it's tied to the room that lists her bed.
  claim result < @hostel.rooms.size and @hostel.rooms[result].beds.has(@beds[girl])

  @hostel.beds[@beds[girl]].room
}
