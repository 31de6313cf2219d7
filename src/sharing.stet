// Whether two girls could share a room, if they had the hostel to themselves. The answer is posted,
// so it takes no notice of a request to be kept apart.
import ./hostel { Hostel, Pupil }

// The bed is open, meets her needs and keeps her fix.
spec fn may_have(hostel: Hostel, pupil: Pupil, bed: Int) -> Bool {
  0 <= bed < hostel.beds.size
    and not hostel.beds[bed].is_closed
    and (if pupil.needs.low_bunk { hostel.beds[bed].is_low })
    and (if pupil.needs.ground_floor { hostel.rooms[hostel.beds[bed].room].is_ground })
    and if pupil.fix is some(fix) {
      hostel.beds[bed].room == fix.room and (fix.bed is none or fix.bed == bed)
    }
}

pub spec fn has_a_room_for(hostel: Hostel, girl: Pupil, friend: Pupil) -> Bool {
  any hers in 0..hostel.beds.size {
    any other in 0..hostel.beds.size {
      hers != other
        and hostel.beds[hers].room == hostel.beds[other].room
        and may_have(hostel, girl, hers)
        and may_have(hostel, friend, other)
    }
  }
}

pub fn can_share(hostel: Hostel, girl: Pupil, friend: Pupil) -> Bool {
  claim result == has_a_room_for(hostel, girl, friend)

  for room in hostel.rooms {
    hers = room.beds.first_where(bed => suits(hostel, girl, bed)) else continue
    other = room.beds.first_where(bed => suits(hostel, friend, bed)) else continue
    if hers != other { return true }

    // Both would take the same bed, so one of them has to have a second choice.
    if room.beds.any(
      bed => bed != hers and (suits(hostel, girl, bed) or suits(hostel, friend, bed))
    ) {
      return true
    }
  }

  false
}

fn suits(hostel: Hostel, pupil: Pupil, number: Size) -> Bool {
  require number < hostel.beds.size
  claim result == may_have(hostel, pupil, number)

  bed = hostel.beds[number]
  if bed.is_closed or (pupil.needs.low_bunk and not bed.is_low) { return false }
  if pupil.needs.ground_floor and not hostel.rooms[bed.room].is_ground { return false }
  fix = pupil.fix else return true
  fix.room == bed.room and (fix.bed is none or fix.bed == number)
}
