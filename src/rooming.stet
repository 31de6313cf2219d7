// What it means for a half-made layout to lead to a plan. This is only for proofs: the search may
// rule a layout out only if `can_finish` is false of it.
import ./hostel { Pupil }
import ./layout { Shape, count_girls }

// The parts of a Layout that never change.
pub spec data Rules { pupils: List<Pupil>, shapes: List<Shape>, kept_from: List<List<Size>> }

// A room for every girl.
pub spec data Rooming { room_of: List<Size?> }

pub spec fn keeps(rules: Rules, room_of: [Size?]) -> Bool {
  room_of.size == rules.pupils.size
    and rules.kept_from.size == rules.pupils.size
    and (every girl, place in room_of {
      place is some(room)
        and room < rules.shapes.size
        and (rules.shapes[room].is_ground or not rules.pupils[girl].needs.ground_floor)
    })
    and (every room: Size {
      if room < rules.shapes.size {
        count_girls(rules.pupils, room_of, room, :any_bed) <= rules.shapes[room].beds
          and count_girls(rules.pupils, room_of, room, :low) <= rules.shapes[room].low_beds
      }
    })
    and every girl, others in rules.kept_from {
      every other in others { other < room_of.size and room_of[other] != room_of[girl] }
    }
}

// Everyone who has a room in `partial` has the same one in `whole`.
pub spec fn extends(whole: [Size?], partial: [Size?]) -> Bool {
  whole.size == partial.size
    and every girl, place in partial { place is none or whole[girl] == place }
}

pub spec fn can_finish(rules: Rules, partial: [Size?]) -> Bool {
  opaque
  any whole: Rooming {
    keeps(rules, whole.room_of) and extends(whole.room_of, partial)
  }
}
