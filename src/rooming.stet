// What it means for a half-made layout to lead to a plan. This is only for proofs: the search may
// rule a layout out only if `can_finish` is false of it.
import ./hostel { Pupil }
import ./layout { Shape, count_girls }
import ./space { Kind }

// The parts of a Layout that never change.
pub spec data Rules { pupils: List<Pupil>, shapes: List<Shape>, kept_from: List<List<Size>> }

// A room for every girl.
pub spec data Rooming { room_of: List<Size?> }

pub spec fn keeps(rules: Rules, room_of: [Size?]) -> Bool {
  room_of.size == rules.pupils.size
    and rules.kept_from.size == rules.pupils.size
    and (every girl, place in room_of {
      place is some(room)
        and room < rules.shapes.size
        and (rules.shapes[room].is_ground or not rules.pupils[girl].needs.ground_floor)
    })
    and (every room: Size {
      if room < rules.shapes.size {
        count_girls(rules.pupils, room_of, room, :any_bed) <= rules.shapes[room].beds
          and count_girls(rules.pupils, room_of, room, :low) <= rules.shapes[room].low_beds
      }
    })
    and every girl, others in rules.kept_from {
      every other in others { other < room_of.size and room_of[other] != room_of[girl] }
    }
}

// Everyone who has a room in `partial` has the same one in `whole`.
pub spec fn extends(whole: [Size?], partial: [Size?]) -> Bool {
  whole.size == partial.size
    and every girl, place in partial { place is none or whole[girl] == place }
}

pub spec fn can_finish(rules: Rules, partial: [Size?]) -> Bool {
  opaque
  any whole: Rooming {
    keeps(rules, whole.room_of) and extends(whole.room_of, partial)
  }
}

// Whether a plan can be finished with her in one of these rooms.
pub spec fn can_finish_in(rules: Rules, partial: [Size?], girl: Size, rooms: [Size]) -> Bool {
  girl < partial.size and any room in rooms { can_finish(rules, partial.with_item_at(girl, room)) }
}

pub proof fn she_goes_somewhere(rules: Rules, partial: [Size?], girl: Size) {
  require girl < partial.size
  claim if can_finish(rules, partial) {
    any room: Size {
      room < rules.shapes.size and can_finish(rules, partial.with_item_at(girl, room))
    }
  }

  prove every whole: Rooming {
    if keeps(rules, whole.room_of) and extends(whole.room_of, partial) {
      whole.room_of[girl] is some(room)
        and room < rules.shapes.size
        and can_finish(rules, partial.with_item_at(girl, room))
    }
  }
}

spec fn twin(place: Size?, a: Size, b: Size) -> Size? {
  if place == a { b } else if place == b { a } else { place }
}

spec fn exchanged(whole: [Size?], a: Size, b: Size) -> Rooming {
  claim result.room_of.size == whole.size
  claim every girl, place in whole { result.room_of[girl] == twin(place, a, b) }

  Rooming { room_of: whole.map(place => twin(place, a, b)) }
}

proof fn counts_are_exchanged(
  pupils: [Pupil],
  whole: [Size?],
  a: Size,
  b: Size,
  room: Size,
  kind: Kind,
) {
  claim count_girls(pupils, exchanged(whole, a, b).room_of, room, kind)
    == count_girls(pupils, whole, twin(room, a, b), kind)
}

proof fn exchanging_keeps_the_rules(rules: Rules, whole: [Size?], a: Size, b: Size) {
  require keeps(rules, whole),
    a < rules.shapes.size,
    b < rules.shapes.size,
    rules.shapes[a] == rules.shapes[b]
  claim keeps(rules, exchanged(whole, a, b).room_of)

  room_of = exchanged(whole, a, b).room_of
  prove every room: Size {
    if room < rules.shapes.size {
      count_girls(rules.pupils, room_of, room, :any_bed) <= rules.shapes[room].beds
        and count_girls(rules.pupils, room_of, room, :low) <= rules.shapes[room].low_beds
    }
  } by {
    counts_are_exchanged(rules.pupils, whole, a, b, room, :any_bed)
    counts_are_exchanged(rules.pupils, whole, a, b, room, :low)
  }
}

// Two empty rooms of one shape are as good as each other, since all of their girls could be
// exchanged.
pub proof fn empty_rooms_are_alike(rules: Rules, partial: [Size?], girl: Size, a: Size, b: Size) {
  require girl < partial.size,
    a < rules.shapes.size,
    b < rules.shapes.size,
    rules.shapes[a] == rules.shapes[b]
  require every place in partial { place != a and place != b }
  claim if can_finish(rules, partial.with_item_at(girl, a)) {
    can_finish(rules, partial.with_item_at(girl, b))
  }

  prove every whole: Rooming {
    if keeps(rules, whole.room_of) and extends(whole.room_of, partial.with_item_at(girl, a)) {
      can_finish(rules, partial.with_item_at(girl, b))
    }
  } by {
    exchanging_keeps_the_rules(rules, whole.room_of, a, b)
  }
}
