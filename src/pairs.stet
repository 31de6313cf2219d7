// Forms compatible pairs from the girls who have no room yet, and combines them into rooms.
import ./draft { Draft }
import ./points { Cost }

// Returns groups of one or two. The strongest mutual wishes are paired first, and then girls of the
// same year who keep the same hours.
pub fn form(draft: Draft) -> List<List<Size>> {
  var is_free = draft.layout.room_of.map(room => room is none), groups = List<List<Size>>()
  for (girl, friend) in mutual_wishes(draft) {
    if is_free[girl] and is_free[friend] {
      groups.push([girl, friend])
      is_free[girl] = false
      is_free[friend] = false
    }
  }

  for girl in 0..is_free.size {
    if not is_free[girl] { continue }
    var group: List<Size> = [girl]
    for other in girl + 1..is_free.size {
      if is_free[other] and are_alike(draft, girl, other) {
        group.push(other)
        is_free[other] = false
        break
      }
    }

    groups.push(group)
  }

  groups
}

fn mutual_wishes(draft: Draft) -> List<(Size, Size)> {
  var wishes = List<(Size, Size, Int)>()
  for girl, links in draft.links {
    for link in links {
      if link.is_mutual and girl < link.other { wishes.push((girl, link.other, link.worth)) }
    }
  }

  wishes.sorted_by(((_, _, worth)) => -worth).map(((girl, friend, _)) => (girl, friend))
}

// Seniors aren't paired like this, since they're needed in different rooms.
fn are_alike(draft: Draft, girl: Size, other: Size) -> Bool {
  pupils = draft.layout.hostel.pupils
  pupils[girl].role == pupils[other].role
    and pupils[girl].role is not :senior
    and points.friction(pupils[girl], pupils[other]) == 0
}

// Gives a room to every girl who has none. The seniors go first, so that the newcomers can join
// them. Those who are to be kept apart must have their rooms already.
pub fn combine_into_rooms(edit draft: Draft) {
  var groups = form(draft)
  groups.sort_by(
    group => (
      not group.any(girl => draft.layout.hostel.pupils[girl].role is :senior),
      not group.any(girl => draft.layout.hostel.pupils[girl].role is :newcomer),
    )
  )

  for group in groups {
    if place(edit draft, group) { continue }
    for girl in group {
      if not place(edit draft, [girl]) { panic("a bed that suits her was held back") }
    }
  }
}

// Puts them in the room where they cost least. Returns false if no room can take them together.
pub fn place(edit draft: Draft, group: [Size]) -> Bool {
  var best: (Cost, Size)? = none
  for room in 0..draft.layout.shapes.size {
    cost = cost_in(edit draft, group, room) else continue
    if best is not some((lowest, _)) or cost < lowest { best = (cost, room) }
  }

  (_, room) = best else return false
  for girl in group { draft.enter(girl, room) }
  true
}

fn cost_in(edit draft: Draft, group: [Size], room: Size) -> Cost? {
  var entered = 0
  while entered < group.size and draft.layout.can_enter(group[entered], room) {
    draft.enter(group[entered], room)
    entered += 1
  }

  fits = entered == group.size and draft.layout.shortage() is none
  cost = draft.cost()
  for girl in group[..entered] { draft.leave(girl) }
  if fits { cost } else { none }
}
