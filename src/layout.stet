// Who is in which room while a plan is being worked out. Beds are given out later, so a room only
// has to have enough of each kind.
part proofs/layout

import ./apart { Requests }
import ./hostel { Hostel, Pupil, Room }
import ./plan
import ./rooming { Rooming, Rules, can_finish }
import ./space { Kind, Shortage, Tally }

// All that the rules can tell about an empty room. Closed beds aren't counted.
pub data Shape { beds: Int, low_beds: Int, is_ground: Bool }

pub type Layout {
  pub readonly hostel: read Hostel,
  pub readonly shapes: List<Shape>,
  pub readonly kept_from: List<List<Size>>,  // For each girl, those whom she mustn't share with.
  pub readonly room_of: List<Size?>,
  pub readonly members: List<List<Size>>,
  pub readonly low_needed: List<Int>,  // For each room, how many of its girls need a low bunk.
  waiting: Tally,
  free: Tally,
}
  claim @room_of.size == @hostel.pupils.size
    and @members.size == @shapes.size
    and @low_needed.size == @shapes.size

  // The running counts are never out of date.
  claim every room in 0..@shapes.size {
    @members[room].size == count_girls(@hostel.pupils, @room_of, room, :any_bed)
      and @low_needed[room] == count_girls(@hostel.pupils, @room_of, room, :low)
  }
  claim every kind: Kind {
    @waiting.total(kind) == count_girls(@hostel.pupils, @room_of, none, kind)
  }
  claim every kind: Kind {
    @free.total(kind) == count_free(@shapes, @members, @low_needed, kind, @shapes.size)
  }

// Counts the girls who need this kind of bed and are in `place`, which is none for those who wait.
pub spec fn count_girls(pupils: [Pupil], room_of: [Size?], place: Size?, kind: Kind) -> Int {
  opaque
  range_list(0, min(pupils.size, room_of.size))
    .count(girl => room_of[girl] == place and space.needs_kind(pupils[girl].needs, kind))
}

pub spec fn free_in(shape: Shape, girls: Int, low_needed: Int, kind: Kind) -> Int {
  opaque
  free = shape.beds - girls
  space.beds_of_kind(free, min(free, shape.low_beds - low_needed), shape.is_ground, kind)
}

// Counts the free beds of this kind in the first `rooms` rooms.
spec fn count_free(
  shapes: [Shape],
  members: [List<Size>],
  low_needed: [Int],
  kind: Kind,
  rooms: Int,
) -> Int {
  range_list(0, min(min(rooms, shapes.size), min(members.size, low_needed.size)))
    .sum(room => free_in(shapes[room], members[room].size, low_needed[room], kind))
}

pub spec fn Layout.rules(self) -> Rules {
  Rules { pupils: @hostel.pupils, shapes: @shapes, kept_from: @kept_from }
}

// Who is where once the fixed girls have their rooms, and nobody else has.
pub spec fn fixed_rooms(hostel: Hostel) -> [Size?] {
  claim result.size == hostel.pupils.size
  claim every girl, pupil in hostel.pupils { result[girl] == pupil.fix?.room }

  hostel.pupils.map(pupil => pupil.fix?.room)
}

// Returns a layout in which every room is empty.
pub fn Layout.new(hostel: Hostel, requests: Requests) -> Layout {
  claim every place in result.room_of { place is none }
  claim if requests.pairs.is_empty() {
    every others in result.kept_from { others.is_empty() }
  }

  claim every beds: List<Size> {
    if plan.keeps_the_rules(hostel, requests, beds) {
      can_finish(result.rules(), fixed_rooms(hostel))
    }
  } by {
    a_plan_is_a_rooming(hostel, requests, beds, result.rules())
  }

  kept_from = kept_from_each(requests, hostel.pupils.size)
  shapes = hostel.rooms.map(room => shape_of(hostel, room))
  room_of = List<Size?>.filled(hostel.pupils.size, none)
  members = List.filled(shapes.size, List<Size>())
  low_needed = List.filled(shapes.size, 0)

  var waiting = Tally {}, free = Tally {}
  for girl, pupil in hostel.pupils {
    invariant every kind: Kind {
      waiting.total(kind)
        == range_list(0, girl).count(each => space.needs_kind(hostel.pupils[each].needs, kind))
    }

    waiting.add_girls(1, pupil.needs)
  }

  for room, shape in shapes {
    invariant every kind: Kind {
      free.total(kind) == count_free(shapes, members, low_needed, kind, room)
    }

    count_free_beds(edit free, shape, 0, 0, 1)
  }

  Layout { hostel, shapes, kept_from, room_of, members, low_needed, waiting, free }
}

// A fixed girl counts among her room's members, so her bed counts among its beds.
fn shape_of(hostel: Hostel, room: Room) -> Shape {
  claim result.beds == room.beds.count(bed => not hostel.beds[bed].is_closed)
    and result.low_beds == open_low_beds(hostel, room)
    and result.is_ground == room.is_ground

  open = room.open_beds(hostel.beds)
  Shape {
    beds: open.size,
    low_beds: open.count(bed => can_meet_a_low_need(hostel, bed)),
    is_ground: room.is_ground,
  }
}

// An open low bunk can, even if it's fixed for a girl who needs one, since her need is counted too.
// If it's fixed for one who doesn't, it's no more use than a high one.
fn can_meet_a_low_need(hostel: Hostel, bed: Size) -> Bool {
  hostel.beds[bed].is_low and (hostel.fixed_in(bed)?.needs.low_bunk else true)
}

fn kept_from_each(requests: Requests, girls: Size) -> List<List<Size>> {
  claim result.size == girls
  claim if requests.pairs.is_empty() {
    every others in result { others.is_empty() }
  }

  claim every girl in 0..girls {
    every other in result[girl] {
      requests.pairs.has((girl, other)) or requests.pairs.has((other, girl))
    }
  }

  var kept_from = List.filled(girls, List<Size>())
  for (girl, other) in requests.pairs {
    _ = kept_from[girl].push_unique(other)
    _ = kept_from[other].push_unique(girl)
  }

  kept_from
}

pub fn Layout.free_beds(self, room: Size) -> Int { @shapes[room].beds - @members[room].size }

pub fn Layout.can_enter(self, girl: Size, room: Size) -> Bool {
  claim if girl < @room_of.size
      and @room_of[girl] is none
      and can_finish(@rules(), @room_of.with_item_at(girl, room)) {
    result
  } by {
    she_fits(self, girl, room)
  }

  needs = @hostel.pupils[girl].needs
  @free_beds(room) > 0
    and (not needs.ground_floor or @shapes[room].is_ground)
    and (not needs.low_bunk or @low_needed[room] < @shapes[room].low_beds)
    and not @kept_from[girl].any(other => @room_of[other] == room)
}

// Says which kind of bed is short for the girls who have no room yet.
pub fn Layout.shortage(self) -> Shortage? {
  claim if can_finish(@rules(), @room_of) { result is none }

  proof no_kind_runs_out(self)
  space.shortage(@waiting, @free)
}

// Whether she can enter, and still leave beds that suit all of the girls who have no room yet.
pub fn Layout.can_spare(edit self, girl: Size, room: Size) -> Bool {
  require @room_of[girl] is none
  claim @room_of == old @room_of

  // No room is ruled out that she could have in a plan.
  claim if can_finish(@rules(), @room_of.with_item_at(girl, room)) { result }

  if not @can_enter(girl, room) { return false }
  @enter(girl, room)
  is_enough = @shortage() is none
  @leave(girl)
  is_enough
}

pub fn Layout.enter(edit self, girl: Size, room: Size) {
  require @room_of[girl] is none
  claim @room_of == (old @room_of).with_item_at(girl, room)

  proof one_girl_moves(@hostel.pupils, @room_of, girl, room)
  needs = @hostel.pupils[girl].needs
  count_free_beds(edit @free, @shapes[room], @members[room].size, @low_needed[room], -1)
  @room_of[girl] = room
  @members[room].push(girl)
  if needs.low_bunk { @low_needed[room] += 1 }
  @waiting.add_girls(-1, needs)
  count_free_beds(edit @free, @shapes[room], @members[room].size, @low_needed[room], 1)
  prove every kind: Kind {
    @free.total(kind) == count_free(@shapes, @members, @low_needed, kind, @shapes.size)
  } by {
    one_room_changes(@shapes, old @members, old @low_needed, @members, @low_needed, room, kind)
  }
}

pub fn Layout.leave(edit self, girl: Size) {
  claim @room_of == (old @room_of).with_item_at(girl, none)

  room = @room(girl)
  proof one_girl_moves(@hostel.pupils, @room_of, girl, none)
  needs = @hostel.pupils[girl].needs
  at = @members[room].find(girl) else panic("a girl is among her room's members")
  count_free_beds(edit @free, @shapes[room], @members[room].size, @low_needed[room], -1)
  @room_of[girl] = none
  _ = @members[room].swap_remove(at)
  if needs.low_bunk { @low_needed[room] -= 1 }
  @waiting.add_girls(1, needs)
  count_free_beds(edit @free, @shapes[room], @members[room].size, @low_needed[room], 1)
  prove every kind: Kind {
    @free.total(kind) == count_free(@shapes, @members, @low_needed, kind, @shapes.size)
  } by {
    one_room_changes(@shapes, old @members, old @low_needed, @members, @low_needed, room, kind)
  }
}

pub fn Layout.room(self, girl: Size) -> Size { @room_of[girl] else panic("she has a room") }

// Adds a room's free beds to the total, or takes them off if `sign` is -1. A girl who doesn't need
// a low bunk is taken to use a high one while there is one.
fn count_free_beds(edit tally: Tally, shape: Shape, girls: Int, low_needed: Int, sign: Int) {
  claim every kind: Kind {
    tally.total(kind) == (old tally).total(kind) + sign * free_in(shape, girls, low_needed, kind)
  }

  free = shape.beds - girls
  free_low = min(free, shape.low_beds - low_needed)
  tally.add_beds(sign * free, sign * free_low, shape.is_ground)
}
