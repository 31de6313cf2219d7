// Why the search doesn't overlook a plan.
part of separate

// Who was where before these choices were made.
spec fn undone(room_of: [Size?], choices: [Choice]) -> [Size?] {
  last = choices.last() else return room_of
  undone(without(room_of, last.girl), choices[..choices.size - 1])
}

// Whether going back to one of these choices, and taking an untried room, could lead to a plan.
spec fn has_another_way(rules: Rules, room_of: [Size?], choices: [Choice]) -> Bool {
  last = choices.last() else return false
  before = without(room_of, last.girl)
  can_finish_in(rules, before, last.girl, last.untried)
    or has_another_way(rules, before, choices[..choices.size - 1])
}

spec fn without(room_of: [Size?], girl: Size) -> [Size?] {
  if girl < room_of.size { room_of.with_item_at(girl, none) } else { room_of }
}

spec fn are_twins(layout: Layout, room: Size, other: Size) -> Bool {
  room < layout.shapes.size
    and other < layout.shapes.size
    and layout.members[room].is_empty()
    and layout.members[other].is_empty()
    and layout.shapes[room] == layout.shapes[other]
}

proof fn twins_can_be_skipped(layout: Layout, girl: Size, rooms: [Size], kept: [Size]) {
  require girl < layout.room_of.size
  require every room in rooms {
    kept.has(room) or any other in kept { are_twins(layout, room, other) }
  }

  claim if can_finish_in(layout.rules(), layout.room_of, girl, rooms) {
    can_finish_in(layout.rules(), layout.room_of, girl, kept)
  }

  prove every room in rooms {
    every other in kept {
      if are_twins(layout, room, other)
          and can_finish(layout.rules(), layout.room_of.with_item_at(girl, room)) {
        can_finish(layout.rules(), layout.room_of.with_item_at(girl, other))
      }
    }
  } by {
    nobody_is_in(layout, room)   // The exchange needs this room to be empty,
    nobody_is_in(layout, other)  // and this one too.
    rooming.empty_rooms_are_alike(layout.rules(), layout.room_of, girl, room, other)
  }
}
