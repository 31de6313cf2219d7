// Why a Layout's running counts stay right.
part of layout

proof fn one_girl_moves(pupils: [Pupil], room_of: [Size?], girl: Size, to: Size?) {
  require girl < room_of.size, room_of.size == pupils.size
  claim every place: Size? {
    every kind: Kind {
      count_girls(pupils, room_of.with_item_at(girl, to), place, kind)
        == count_girls(pupils, room_of, place, kind)
          + if space.needs_kind(pupils[girl].needs, kind) {
            Int(to == place) - Int(room_of[girl] == place)
          } else {
            0
          }
    }
  }
}

proof fn one_room_changes(
  shapes: [Shape],
  members: [List<Size>],
  low_needed: [Int],
  new_members: [List<Size>],
  new_low_needed: [Int],
  room: Size,
  kind: Kind,
) {
  require room < shapes.size, members.size == shapes.size, low_needed.size == shapes.size
  require new_members.size == shapes.size, new_low_needed.size == shapes.size
  require every other in 0..shapes.size {
    other == room
      or (new_members[other].size == members[other].size
        and new_low_needed[other] == low_needed[other])
  }

  claim count_free(shapes, new_members, new_low_needed, kind, shapes.size)
      - free_in(shapes[room], new_members[room].size, new_low_needed[room], kind)
    == count_free(shapes, members, low_needed, kind, shapes.size)
      - free_in(shapes[room], members[room].size, low_needed[room], kind)

  sum_differs_at(
    range_list(0, shapes.size),
    room,
    each => free_in(shapes[each], new_members[each].size, new_low_needed[each], kind),
    each => free_in(shapes[each], members[each].size, low_needed[each], kind),
  )
}

spec fn rooming_of(hostel: Hostel, beds: [Size]) -> Rooming {
  claim result.room_of.size == beds.size
  claim every girl, bed in beds {
    bed >= hostel.beds.size or result.room_of[girl] == hostel.beds[bed].room
  }

  Rooming { room_of: beds.map(bed => hostel.beds.get(bed)?.room) }
}

spec fn open_low_beds(hostel: Hostel, room: Room) -> Int {
  room.beds.count(bed => not hostel.beds[bed].is_closed and can_meet_a_low_need(hostel, bed))
}

// A room's girls each have one of its open beds, so there are no more girls than those.
proof fn beds_limit_girls(hostel: Hostel, requests: Requests, beds: [Size], room: Size) {
  require plan.keeps_the_rules(hostel, requests, beds), room < hostel.rooms.size
  claim count_girls(hostel.pupils, rooming_of(hostel, beds).room_of, room, :any_bed)
    <= hostel.rooms[room].beds.count(bed => not hostel.beds[bed].is_closed)
  claim count_girls(hostel.pupils, rooming_of(hostel, beds).room_of, room, :low)
    <= open_low_beds(hostel, hostel.rooms[room])

  room_of = rooming_of(hostel, beds).room_of
  open = hostel.rooms[room].beds.filter(bed => not hostel.beds[bed].is_closed)
  prove count_girls(hostel.pupils, room_of, room, :any_bed) <= open.size by {
    few_enough(hostel.pupils, room_of, room, :any_bed, beds, open)
  }

  few_enough(
    hostel.pupils,
    room_of,
    room,
    :low,
    beds,
    hostel.rooms[room].beds.filter(
      bed => not hostel.beds[bed].is_closed and can_meet_a_low_need(hostel, bed)
    ),
  )
}

proof fn few_enough(
  pupils: [Pupil],
  room_of: [Size?],
  room: Size,
  kind: Kind,
  beds: [Size],
  choices: [Size],
) {
  require room_of.size == pupils.size, beds.size == pupils.size
  require every girl in 0..beds.size {
    every other in 0..girl { beds[girl] != beds[other] }
  }

  require every girl, bed in beds {
    if room_of[girl] == room and space.needs_kind(pupils[girl].needs, kind) { choices.has(bed) }
  }

  claim count_girls(pupils, room_of, room, kind) <= choices.size

  girls = range_list(0, pupils.size)
    .filter(girl => room_of[girl] == room and space.needs_kind(pupils[girl].needs, kind))
  pigeonhole(girls, girl => beds[girl], choices)
}

proof fn a_plan_is_a_rooming(hostel: Hostel, requests: Requests, beds: [Size], rules: Rules) {
  require plan.keeps_the_rules(hostel, requests, beds)
  require identical(rules.pupils, hostel.pupils),
    rules.shapes.size == hostel.rooms.size,
    rules.kept_from.size == beds.size
  require every number, room in hostel.rooms {
    rules.shapes[number].beds == room.beds.count(bed => not hostel.beds[bed].is_closed)
      and rules.shapes[number].low_beds == open_low_beds(hostel, room)
      and rules.shapes[number].is_ground == room.is_ground
  }

  require every girl in 0..beds.size {
    every other in rules.kept_from[girl] {
      requests.pairs.has((girl, other)) or requests.pairs.has((other, girl))
    }
  }

  claim can_finish(rules, fixed_rooms(hostel))

  whole = rooming_of(hostel, beds)
  prove every room: Size {
    if room < rules.shapes.size {
      count_girls(rules.pupils, whole.room_of, room, :any_bed) <= rules.shapes[room].beds
        and count_girls(rules.pupils, whole.room_of, room, :low) <= rules.shapes[room].low_beds
    }
  } by {
    beds_limit_girls(hostel, requests, beds, room)
  }

  // So the plan's own rooms are a way to finish a layout that has just the fixed girls.
  prove rooming.keeps(rules, whole.room_of) and rooming.extends(whole.room_of, fixed_rooms(hostel))
}

// Counts those of the first `girls` who are waiting, need this kind of bed, and end up in a room
// from `from` to `to`.
spec fn bound_for(
  pupils: [Pupil],
  partial: [Size?],
  whole: [Size?],
  kind: Kind,
  from: Int,
  to: Int,
) -> Int {
  range_list(0, min(pupils.size, min(partial.size, whole.size))).count(
    girl => partial[girl] is none
      and space.needs_kind(pupils[girl].needs, kind)
      and whole[girl] is some(room)
      and from <= room < to
  )
}

// The girls who are still to come to a room fit in its free beds.
proof fn they_fit_the_room(rules: Rules, partial: [Size?], whole: [Size?], kind: Kind, room: Size) {
  require rooming.keeps(rules, whole), rooming.extends(whole, partial), room < rules.shapes.size
  claim bound_for(rules.pupils, partial, whole, kind, room, room + 1) <= free_in(
    rules.shapes[room],
    count_girls(rules.pupils, partial, room, :any_bed),
    count_girls(rules.pupils, partial, room, :low),
    kind,
  )

  here_or_coming(rules.pupils, partial, whole, :any_bed, room)
  here_or_coming(rules.pupils, partial, whole, :low, room)  // Low bunks are limited as beds are.
  spec all = bound_for(rules.pupils, partial, whole, :any_bed, room, room + 1)
  spec low = bound_for(rules.pupils, partial, whole, :low, room, room + 1)
  prove 0 <= low <= all
  prove bound_for(rules.pupils, partial, whole, kind, room, room + 1)
    <= space.beds_of_kind(all, low, rules.shapes[room].is_ground, kind)
}

proof fn here_or_coming(pupils: [Pupil], partial: [Size?], whole: [Size?], kind: Kind, room: Size) {
  require rooming.extends(whole, partial), whole.size == pupils.size
  claim count_girls(pupils, whole, room, kind)
    == count_girls(pupils, partial, room, kind)
      + bound_for(pupils, partial, whole, kind, room, room + 1)
}

proof fn one_more_room(pupils: [Pupil], partial: [Size?], whole: [Size?], kind: Kind, room: Size) {
  claim bound_for(pupils, partial, whole, kind, 0, room + 1)
    == bound_for(pupils, partial, whole, kind, 0, room)
      + bound_for(pupils, partial, whole, kind, room, room + 1)
}

proof fn they_fit_the_rooms(layout: Layout, whole: [Size?], kind: Kind, rooms: Size) {
  require rooming.keeps(layout.rules(), whole),
    rooming.extends(whole, layout.room_of),
    rooms <= layout.shapes.size
  claim bound_for(layout.hostel.pupils, layout.room_of, whole, kind, 0, rooms)
    <= count_free(layout.shapes, layout.members, layout.low_needed, kind, rooms)

  if rooms > 0 {
    they_fit_the_rooms(layout, whole, kind, rooms - 1)
    they_fit_the_room(layout.rules(), layout.room_of, whole, kind, rooms - 1)
    one_more_room(layout.hostel.pupils, layout.room_of, whole, kind, rooms - 1)
  }
}

proof fn no_kind_runs_out(layout: Layout) {
  claim if can_finish(layout.rules(), layout.room_of) {
    every kind: Kind { layout.waiting.total(kind) <= layout.free.total(kind) }
  }

  prove every whole: Rooming {
    every kind: Kind {
      if rooming.keeps(layout.rules(), whole.room_of)
          and rooming.extends(whole.room_of, layout.room_of) {
        layout.waiting.total(kind) <= layout.free.total(kind)
      }
    }
  } by {
    they_fit_the_rooms(layout, whole.room_of, kind, layout.shapes.size)
  }
}

proof fn she_fits(layout: Layout, girl: Size, room: Size) {
  require girl < layout.room_of.size, layout.room_of[girl] is none
  require can_finish(layout.rules(), layout.room_of.with_item_at(girl, room))
  claim has_room_for(layout, girl, room)

  partial = layout.room_of.with_item_at(girl, room)
  one_girl_moves(layout.hostel.pupils, layout.room_of, girl, room)
  prove every whole: Rooming {
    if rooming.keeps(layout.rules(), whole.room_of) and rooming.extends(whole.room_of, partial) {
      has_room_for(layout, girl, room)
    }
  } by {
    here_or_coming(layout.hostel.pupils, partial, whole.room_of, :any_bed, room)
    here_or_coming(layout.hostel.pupils, partial, whole.room_of, :low, room)
  }
}

spec fn has_room_for(layout: Layout, girl: Size, room: Size) -> Bool {
  room < layout.shapes.size
    and girl < layout.kept_from.size
    and girl < layout.room_of.size
    and layout.members[room].size < layout.shapes[room].beds
    and (not layout.hostel.pupils[girl].needs.ground_floor or layout.shapes[room].is_ground)
    and (not layout.hostel.pupils[girl].needs.low_bunk
      or layout.low_needed[room] < layout.shapes[room].low_beds)
    and every other in layout.kept_from[girl] {
      other < layout.room_of.size and layout.room_of[other] != room
    }
}

pub proof fn nobody_is_in(layout: Layout, room: Size) {
  require room < layout.shapes.size, layout.members[room].is_empty()
  claim every place in layout.room_of { place != room }

  count_range(
    range_list(0, layout.room_of.size),
    girl => layout.room_of[girl] == room
      and space.needs_kind(layout.hostel.pupils[girl].needs, :any_bed),
  )
}
