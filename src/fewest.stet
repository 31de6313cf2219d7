// Looks for the plan that gives the most newcomers a senior, and then moves the fewest girls,
// whatever their wishes. It decides which rooms have seniors and who gives way in a request, and
// leaves everyone else to a flow. So one step here can rearrange whole dormitories.
import ./filling { Filling, Score, Staffing }
import ./hostel { Hostel }
import ./layout { Layout }

type Search {
  layout: Layout,              // Has the fixed girls, and any who are being tried in a room.
  barred: List<(Size, Size)>,  // The girls who are being tried outside a room.
  best: Filling,               // This one keeps every rule.
  flows: Int = 0,
}

// Starts from a layout in which every girl has a room. Returns better rooms for them, if it finds
// any within about `flow_limit` flows. With enough flows, it finds the best there are.
pub fn moves(start: Layout, flow_limit: Int) -> List<Size>? {
  hostel = start.hostel
  years = years_that_matter(hostel)
  first = staffing_in(start, years)
  room_of: List<Size> = List.filled_by(hostel.pupils.size, girl => start.room(girl))
  to_beat = filling.score_of(hostel, first, room_of)
  var search = Search { layout: start, barred: [], best: Filling { room_of, score: to_beat } }
  for girl, pupil in hostel.pupils {
    if pupil.fix is none { search.layout.leave(girl) }
  }

  search.try_staffings(first, years, flow_limit)
  if search.best.score < to_beat { search.best.room_of } else { none }
}

// Returns 0, and for each newcomer the earliest year of any senior who could look after her.
fn years_that_matter(hostel: Hostel) -> List<Size> {
  var years = Set<Size>.of([0])
  for pupil in hostel.pupils {
    if pupil.role is not :newcomer { continue }
    able =
      hostel.pupils.filter_map(other => if other.can_look_after(pupil) { other.year } else { none })
    if able.min() is some(year) { years.add(year) }
  }

  years.keys().sorted()
}

fn staffing_in(layout: Layout, years: [Size]) -> Staffing {
  var staffing = Staffing { years: List.filled(layout.shapes.size, 0) }
  for girl, pupil in layout.hostel.pupils {
    if pupil.role is not :senior { continue }
    edit latest = staffing.years[layout.room(girl)]
    for year in years {
      if latest < year <= pupil.year { latest = year }
    }
  }

  staffing
}

// Always goes on from the most promising staffing that it has seen, so it gets past one that no
// single change can improve.
fn Search.try_staffings(edit self, first: Staffing, years: [Size], flow_limit: Int) {
  oldest = years[years.size - 1]
  too_old = @layout.hostel.pupils.count(pupil => pupil.role is :newcomer and pupil.year >= oldest)
  ideal = Score { without_senior: too_old, moves: 0 }

  // The flows may run out among many small rooms, and it's the dormitories that matter most.
  rooms: List<Size> = List.filled_by(@layout.shapes.size, room => room)
  largest_first = rooms.sorted_by(room => -@layout.shapes[room].beds)

  var seen = Set.of([first.years]), ahead = Heap<(Score, Int, List<Size>)>(), staffing = copy first
  while @best.score > ideal {
    if @fill(staffing) is some(filled) { @settle(staffing, filled, @flows + flow_limit / 4) }
    if @flows >= flow_limit { return }
    for_each_change(staffing, largest_first, years, changed => {
      if seen.add(changed.years) and @fill(changed) is some(filled) {
        ahead.push((filled.score, @flows, changed.years), (a, b) => a < b)
      }

      @flows < flow_limit
    })

    (_, _, next) = ahead.pop((a, b) => a < b) else return
    staffing = Staffing { years: next }
  }
}

// Changes the year for one room, or exchanges two rooms', for as long as `visit` returns true.
fn for_each_change(staffing: Staffing, rooms: [Size], years: [Size], visit: fn(Staffing) -> Bool) {
  for at, room in rooms {
    current = staffing.years[room]
    for year in years {
      var changed = copy staffing
      changed.years[room] = year
      if year != current and not visit(changed) { return }
    }

    for other in rooms[..at] {
      if staffing.years[other] == current { continue }
      var changed = copy staffing
      changed.years.swap(room, other)
      if not visit(changed) { return }
    }
  }
}

fn Search.fill(edit self, staffing: Staffing) -> Filling? {
  @flows += 1
  filling.fill(@layout, staffing, @barred)
}

// Mends what the flow overlooked. The girl who's most in the way either keeps that room, and the
// others make way, or else she's barred from it. It tries both, the more promising first.
fn Search.settle(edit self, staffing: Staffing, filled: Filling, last_flow: Int) {
  if filled.score >= @best.score { return }
  girl = most_in_the_way(@layout, filled.room_of) else {
    @best = filled
    return
  }

  if @flows >= last_flow { return }
  room = filled.room_of[girl]
  var ways = List<(Bool, Filling)>()
  for stays in [true, false] {
    @decide(girl, room, stays)
    if @fill(staffing) is some(refilled) { ways.push((stays, refilled)) }
    @undo(girl, stays)
  }

  ways.sort_by(way => way.1.score)
  for (stays, refilled) in ways {
    @decide(girl, room, stays)
    @settle(staffing, refilled, last_flow)
    @undo(girl, stays)
  }
}

fn Search.decide(edit self, girl: Size, room: Size, stays: Bool) {
  if stays { @layout.enter(girl, room) } else { @barred.push((girl, room)) }
}

fn Search.undo(edit self, girl: Size, stayed: Bool) {
  if stayed { @layout.leave(girl) } else { _ = @barred.pop() }
}

// Returns the waiting girl who would break the most rules in these rooms, if any would.
fn most_in_the_way(layout: Layout, room_of: [Size]) -> Size? {
  pupils = layout.hostel.pupils
  var spare_low = layout.shapes.map(shape => shape.low_beds)
  for girl, room in room_of {
    if pupils[girl].needs.low_bunk { spare_low[room] -= 1 }
  }

  var worst: Size? = none, most = 0
  for girl, room in room_of {
    if layout.room_of[girl] is not none { continue }
    lacks_bunk =
      pupils[girl].role is :senior and pupils[girl].needs.low_bunk and spare_low[room] < 0
    broken = layout.kept_from[girl].count(other => room_of[other] == room) + Int(lacks_bunk)
    if broken > most {
      worst = girl
      most = broken
    }
  }

  worst
}
