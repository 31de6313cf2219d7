// Random changes to a draft in which every girl has a room, and a way to try them.
import random { Rng }
import ./draft { Draft }
import ./layout { Layout }
import ./points { Cost }

// A longer chain would take long to try, and would seldom pay.
const longest_chain = 8

pub data Move { girl: Size, from: Size, to: Size }

// Returns some moves, each of a different girl who isn't fixed. They may break any other rule.
pub fn propose(draft: Draft, edit rng: Rng) -> List<Move> {
  girl = rng.below(draft.layout.room_of.size)
  if not can_move(draft.layout, girl) { return [] }
  to = likely_room(draft, edit rng, girl)
  if to == draft.layout.room(girl) { return [] }
  match rng.below(16) {
    0 => chain(draft, edit rng, girl, to)
    1..=4 => rotation(draft, edit rng, girl, to)
    else => exchange(draft, edit rng, girl, to)
  }
}

// Makes the moves and returns true, if they keep the rules and the new cost will do. Otherwise it
// leaves everyone where she was.
pub fn attempt(edit draft: Draft, moves: [Move], will_do: fn(Cost) -> Bool) -> Bool {
  for move in moves { draft.leave(move.girl) }
  var entered = 0
  while entered < moves.size and draft.layout.can_enter(moves[entered].girl, moves[entered].to) {
    draft.enter(moves[entered].girl, moves[entered].to)
    entered += 1
  }

  if entered == moves.size and will_do(draft.cost()) { return true }
  for move in moves[..entered] { draft.leave(move.girl) }
  for move in moves { draft.enter(move.girl, move.from) }
  false
}

fn can_move(layout: Layout, girl: Size) -> Bool { layout.hostel.pupils[girl].fix is none }

fn movable(layout: Layout, girls: [Size]) -> List<Size> {
  girls.filter(girl => can_move(layout, girl))
}

// In a large hostel, a room picked blindly is seldom better than her old one or a friend's.
fn likely_room(draft: Draft, edit rng: Rng, girl: Size) -> Size {
  if draft.layout.hostel.pupils[girl].home_room is some(home)
      and home != draft.layout.room(girl)
      and rng.below(3) == 0 {
    return home
  }

  if rng.below(2) == 0 and rng.choice(draft.links[girl]) is some(link) {
    return draft.layout.room(link.other)
  }

  rng.below(draft.layout.shapes.size)
}

// She goes alone, as one of a pair or with much of her room, and some girls may come the other way.
fn exchange(draft: Draft, edit rng: Rng, girl: Size, to: Size) -> List<Move> {
  layout = draft.layout
  from = layout.room(girl)
  (here, there) = (movable(layout, layout.members[from]), movable(layout, layout.members[to]))
  most = min(here.size, there.size + layout.free_beds(to))
  if most == 0 { return [] }
  going = if rng.below(4 * most) == 0 { most } else if rng.below(3) == 0 { min(2, most) } else { 1 }
  fewest_back = max(0, going - layout.free_beds(to))
  most_back = min(there.size, going + layout.free_beds(from))
  coming = match rng.below(4) {
    0 => fewest_back
    1 => min(going + 1, most_back)
    else => min(going, most_back)
  }

  var moves =
    group_around(draft, edit rng, girl, here, going).map(each => Move { girl: each, from, to })
  if coming > 0 and rng.choice(there) is some(first) {
    for other in group_around(draft, edit rng, first, there, coming) {
      moves.push(Move { girl: other, from: to, to: from })
    }
  }

  moves
}

// Returns her and some of the other `members` of her room, `size` in all, with her friends first.
fn group_around(draft: Draft, edit rng: Rng, girl: Size, members: [Size], size: Int) -> List<Size> {
  var group: List<Size> = [girl]
  if size == 1 { return group }
  room = draft.layout.room(girl)
  for link in draft.links[girl] {
    if group.size < size
        and link.is_mutual
        and draft.layout.room_of[link.other] == room
        and can_move(draft.layout, link.other) {
      group.push(link.other)
    }
  }

  start = rng.below(members.size)
  for at in start..start + members.size {
    if group.size < size { _ = group.push_unique(members[at % members.size]) }
  }

  group
}

// She takes a second girl's place, who goes to a third room, from which someone may take hers.
fn rotation(draft: Draft, edit rng: Rng, girl: Size, to: Size) -> List<Move> {
  layout = draft.layout
  from = layout.room(girl)
  var moves: List<Move> = [Move { girl, from, to }]
  second = rng.choice(movable(layout, layout.members[to])) else return moves
  next = likely_room(draft, edit rng, second)
  if next == to { return [] }
  moves.push(Move { girl: second, from: to, to: next })
  if next != from
      and (layout.free_beds(next) == 0 or rng.below(2) == 0)
      and rng.choice(movable(layout, layout.members[next])) is some(third) {
    moves.push(Move { girl: third, from: next, to: from })
  }

  moves
}

// Whoever is in her way leaves, and so does whoever is in that girl's way, and so on. When requests
// tie several girls together, no smaller change may keep the rules.
fn chain(draft: Draft, edit rng: Rng, girl: Size, to: Size) -> List<Move> {
  layout = draft.layout
  var moves: List<Move> = [Move { girl, from: layout.room(girl), to }], settled = 0
  while settled < moves.size <= longest_chain {
    move = moves[settled]
    if rng.choice(movable(layout, in_the_way(layout, moves, move))) is some(other) {
      next = if rng.below(2) == 0 { move.from } else { likely_room(draft, edit rng, other) }
      moves.push(Move {
        girl: other,
        from: move.to,
        to: if next == move.to { move.from } else { next },
      })
    } else {
      settled += 1
    }
  }

  if settled == moves.size { moves } else { [] }
}

// Returns the girls of whom one has to leave before `move`, which is one of `moves`, can be made.
fn in_the_way(layout: Layout, moves: [Move], move: Move) -> List<Size> {
  staying = layout.members[move.to].filter(girl => not moves.any(each => each.girl == girl))
  kept_from = staying.filter(girl => layout.kept_from[move.girl].has(girl))
  if not kept_from.is_empty() { return kept_from }

  pupils = layout.hostel.pupils
  shape = layout.shapes[move.to]
  inside = staying + moves.filter(each => each.to == move.to).map(each => each.girl)
  if inside.count(girl => pupils[girl].needs.low_bunk) > shape.low_beds {
    return staying.filter(girl => pupils[girl].needs.low_bunk)
  }

  if inside.size > shape.beds { staying } else { [] }
}
