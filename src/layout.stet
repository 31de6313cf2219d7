// Who is in which room while a plan is being worked out. Beds are given out later, so a room only
// has to have enough of each kind.
import ./apart { Requests }
import ./hostel { Hostel }
import ./space { Shortage, Tally }

// All that the rules can tell about an empty room.
pub data Shape { beds: Int, low_beds: Int, is_ground: Bool }

pub type Layout {
  pub readonly hostel: read Hostel,
  pub readonly shapes: List<Shape>,
  pub readonly kept_from: List<List<Size>>,  // For each girl, those whom she mustn't share with.
  pub readonly room_of: List<Size?>,
  pub readonly members: List<List<Size>>,
  pub readonly low_needed: List<Int>,  // For each room, how many of its girls need a low bunk.
  waiting: Tally = Tally {},
  free: Tally = Tally {},
}

// Returns a layout in which every room is empty.
pub fn Layout.new(hostel: Hostel, requests: Requests) -> Layout {
  var kept_from = List.filled(hostel.pupils.size, List<Size>())
  for (girl, other) in requests.pairs {
    _ = kept_from[girl].push_unique(other)
    _ = kept_from[other].push_unique(girl)
  }

  var layout = Layout {
    hostel,
    shapes: hostel.rooms.map(room => Shape {
      beds: room.beds.size,
      low_beds: room.beds.count(bed => hostel.beds[bed].is_low),
      is_ground: room.is_ground,
    }),
    kept_from,
    room_of: List<Size?>.filled(hostel.pupils.size, none),
    members: List.filled(hostel.rooms.size, List<Size>()),
    low_needed: List.filled(hostel.rooms.size, 0),
  }

  for pupil in hostel.pupils { layout.waiting.add_girls(1, pupil.needs) }
  for room in 0..hostel.rooms.size { layout.count_free_beds(room, 1) }
  layout
}

pub fn Layout.free_beds(self, room: Size) -> Int { @shapes[room].beds - @members[room].size }

pub fn Layout.can_enter(self, girl: Size, room: Size) -> Bool {
  needs = @hostel.pupils[girl].needs
  @free_beds(room) > 0
    and (not needs.ground_floor or @shapes[room].is_ground)
    and (not needs.low_bunk or @low_needed[room] < @shapes[room].low_beds)
    and not @kept_from[girl].any(other => @room_of[other] == room)
}

// Says which kind of bed is short for the girls who have no room yet.
pub fn Layout.shortage(self) -> Shortage? { space.shortage(@waiting, @free) }

// Whether she can enter, and still leave beds that suit all of the girls who have no room yet.
pub fn Layout.can_spare(edit self, girl: Size, room: Size) -> Bool {
  if not @can_enter(girl, room) { return false }
  @enter(girl, room)
  is_enough = @shortage() is none
  @leave(girl)
  is_enough
}

pub fn Layout.enter(edit self, girl: Size, room: Size) {
  require @room_of[girl] is none

  needs = @hostel.pupils[girl].needs
  @count_free_beds(room, -1)
  @room_of[girl] = room
  @members[room].push(girl)
  if needs.low_bunk { @low_needed[room] += 1 }
  @waiting.add_girls(-1, needs)
  @count_free_beds(room, 1)
}

pub fn Layout.leave(edit self, girl: Size) {
  room = @room(girl)
  needs = @hostel.pupils[girl].needs
  at = @members[room].find(girl) else panic("a girl is among her room's members")
  @count_free_beds(room, -1)
  @room_of[girl] = none
  _ = @members[room].swap_remove(at)
  if needs.low_bunk { @low_needed[room] -= 1 }
  @waiting.add_girls(1, needs)
  @count_free_beds(room, 1)
}

pub fn Layout.room(self, girl: Size) -> Size { @room_of[girl] else panic("she has a room") }

// Adds a room's free beds to the total, or takes them off if `sign` is -1. A girl who doesn't need
// a low bunk is taken to use a high one while there is one.
fn Layout.count_free_beds(edit self, room: Size, sign: Int) {
  free = @free_beds(room)
  free_low = min(free, @shapes[room].low_beds - @low_needed[room])
  @free.add_beds(sign * free, sign * free_low, @shapes[room].is_ground)
}
