// Gives out the beds in each room, once every girl has a room.
import ./hostel { Hostel }
import ./layout { Layout }

// Returns each girl's bed.
pub fn give_out(layout: Layout) -> List<Size> {
  var beds = List<Size?>.filled(layout.room_of.size, none)
  for room, members in layout.members {
    give_out_in_room(layout.hostel, room, members.sorted(), edit beds)
  }

  beds.map(bed => bed else panic("every girl has a room with a bed for her"))
}

// A girl keeps her bed unless it's closed or fixed for another, it doesn't suit her, or it's a low
// bunk that another girl needs.
fn give_out_in_room(hostel: Hostel, room: Size, members: [Size], edit beds: [Size?]) {
  for girl in members { beds[girl] = hostel.pupils[girl].fix?.bed }
  girls = members.filter(girl => beds[girl] is none)

  unfixed = hostel.rooms[room].beds.filter(bed => hostel.can_give_out(bed))
  var low = unfixed.filter(bed => hostel.beds[bed].is_low)
  var high = unfixed.filter(bed => not hostel.beds[bed].is_low)
  var spare_low = low.size - girls.count(girl => hostel.pupils[girl].needs.low_bunk)

  for girl in girls {
    needs_low = hostel.pupils[girl].needs.low_bunk
    own = hostel.pupils[girl].home_bed else continue
    if not needs_low and high.find(own) is some(at) {
      beds[girl] = high.remove(at)
    } else if (needs_low or spare_low > 0) and low.find(own) is some(at) {
      beds[girl] = low.remove(at)
      if not needs_low { spare_low -= 1 }
    }
  }

  // The low bunks that are left go first to those who need them, and then to the youngest.
  var waiting = girls.filter(girl => beds[girl] is none)
  waiting.sort_by(girl => (not hostel.pupils[girl].needs.low_bunk, hostel.pupils[girl].year))
  free = low + high
  for at, girl in waiting { beds[girl] = free[at] }
}
