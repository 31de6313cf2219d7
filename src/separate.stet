// Finds rooms for the girls who are named in a request to be kept apart. They go next after the
// fixed girls, since everyone else is sure to fit afterward. This is graph coloring, so it takes a
// backtracking search.
part proofs/separate

import ./layout { Layout, Shape, nobody_is_in }
import ./rooming { Rules, can_finish, can_finish_in }

pub type Outcome = found | impossible | gave_up

// Some tangles of requests would take years to settle, so the search has to stop somewhere.
pub const usual_dead_end_limit = 200_000

// In choosing who goes next, a girl with this many rooms open to her counts as having plenty.
const plenty_of_rooms = 8

// A girl who has been put in a room, and the rooms that are still to be tried for her, the best
// last.
type Choice { girl: Size, untried: List<Size> }

type Search {
  girls: List<Size>,
  dead_ends: List<Int>,  // For each pupil, how often no room was left for her.
  residents: List<Int>,  // For each room, how many of the waiting girls live there now.
}

// Starts from a layout with enough beds, and moves nobody who's already in it. It gives up after
// about `dead_end_limit` dead ends.
pub fn place(edit layout: Layout, dead_end_limit: Int) -> Outcome {
  claim if result is :impossible { not can_finish(layout.rules(), old layout.room_of) }
  claim if every others in layout.kept_from { others.is_empty() } { result is :found }

  var search = Search.new(layout), allowed = 16
  loop {
    // An early choice may be the bad one, so start again, now with the hardest girls first.
    outcome = search.attempt(edit layout, allowed)
    if outcome is not :gave_up or allowed * 2 > dead_end_limit { return outcome }
    allowed *= 2
  }
}

fn Search.new(layout: Layout) -> Search {
  var girls = List<Size>(), residents = List.filled(layout.shapes.size, 0)
  for girl, pupil in layout.hostel.pupils {
    if layout.room_of[girl] is not none { continue }
    if not layout.kept_from[girl].is_empty() { girls.push(girl) }
    if pupil.home_room is some(room) { residents[room] += 1 }
  }

  girls.sort_by(girl => -layout.kept_from[girl].size)
  Search { girls, dead_ends: List.filled(layout.room_of.size, 0), residents }
}

// Leaves the layout as it was unless it finds rooms for all.
fn Search.attempt(edit self, edit layout: Layout, allowed_dead_ends: Int) -> Outcome {
  claim if result is :impossible { not can_finish(layout.rules(), old layout.room_of) }
  claim if result is :gave_up { layout.room_of == old layout.room_of }
  claim if @girls.is_empty() { result is :found }

  spec rules = layout.rules()
  spec start = layout.room_of
  var choices = List<Choice>(), dead_ends = 0
  while @hardest_girl(layout) is some(girl) {
    // If there's a plan, one lies ahead, or beyond a room that hasn't been tried.
    invariant undone(layout.room_of, choices) == start
    invariant if can_finish(rules, start) {
      can_finish(rules, layout.room_of) or has_another_way(rules, layout.room_of, choices)
    }

    var choice = Choice { girl, untried: @rooms_to_try(edit layout, girl) }
    if choice.untried.is_empty() {
      @dead_ends[girl] += 1
      dead_ends += 1
    }

    while choice.untried.is_empty() {
      invariant undone(layout.room_of, choices) == start
      invariant if can_finish(rules, start) {
        can_finish_in(rules, layout.room_of, choice.girl, choice.untried)
          or has_another_way(rules, layout.room_of, choices)
      }

      choice = choices.pop() else return :impossible
      layout.leave(choice.girl)
    }

    if dead_ends > allowed_dead_ends {
      while choices.pop() is some(made) {
        invariant undone(layout.room_of, choices) == start

        layout.leave(made.girl)
      }

      return :gave_up
    }

    layout.enter(choice.girl, choice.untried.pop() else panic("a room is left to try"))
    choices.push(choice)
  }

  :found
}

// Returns the waiting girl who has the fewest rooms open to her and has been stuck most often.
fn Search.hardest_girl(self, layout: Layout) -> Size? {
  claim if result is some(girl) { girl < layout.room_of.size and layout.room_of[girl] is none }

  waiting = @girls.filter(girl => layout.room_of[girl] is none)
  at = try waiting.find_min_by(girl => F64(open_rooms(layout, girl)) / F64(1 + @dead_ends[girl]))
  waiting[at]
}

fn open_rooms(layout: Layout, girl: Size) -> Int {
  var count = 0
  for room in 0..layout.shapes.size {
    if layout.can_enter(girl, room) { count += 1 }
    if count == plenty_of_rooms { break }
  }

  count
}

// Her own room is best, and then the one that is least likely to be wanted by its own girls.
fn Search.rooms_to_try(self, edit layout: Layout, girl: Size) -> List<Size> {
  require layout.room_of[girl] is none
  claim layout.room_of == old layout.room_of
  claim if can_finish(layout.rules(), layout.room_of) {
    can_finish_in(layout.rules(), layout.room_of, girl, result)
  }

  var rooms = List<Size>()
  for room in 0..layout.shapes.size {
    invariant every tried: Size {
      if tried < room and can_finish(layout.rules(), layout.room_of.with_item_at(girl, tried)) {
        rooms.has(tried)
      }
    }

    if layout.can_spare(girl, room) { rooms.push(room) }
  }

  proof rooming.she_goes_somewhere(layout.rules(), layout.room_of, girl)
  home = layout.hostel.pupils[girl].home_room
  rooms.sort_by(room => (room != home, @residents[room] - layout.free_beds(room)))
  distinct = without_twins(layout, rooms)
  proof twins_can_be_skipped(layout, girl, rooms, distinct)
  distinct.reversed()
}

// If she can't go in one empty room, she can't go in another of the same shape.
fn without_twins(layout: Layout, rooms: [Size]) -> List<Size> {
  claim every room in rooms {
    result.has(room) or any other in result { are_twins(layout, room, other) }
  }

  var empty_shapes = Set<Shape>(), distinct = List<Size>()
  for room in rooms {
    invariant every shape in empty_shapes {
      any other in distinct {
        other < layout.shapes.size
          and layout.members[other].is_empty()
          and layout.shapes[other] == shape
      }
    }

    if not layout.members[room].is_empty() or empty_shapes.add(layout.shapes[room]) {
      distinct.push(room)
    }
  }

  distinct
}
