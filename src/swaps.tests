import ./bunks
import ./cases { Variety }

test "a change keeps the rules, and one that's refused changes nothing" {
  seed = each(0..150)
  case = each(Variety.all).case(seed)
  start = case.every_plan().first() else return
  if start.is_empty() { return }
  var draft = Draft(Layout(case.hostel, case.requests), 1), rng = random.new(seed)
  for girl, bed in start { draft.enter(girl, case.hostel.beds[bed].room) }
  for _ in 0..50 {
    var expected = copy draft.layout.room_of
    limit = Cost { ..draft.cost(), points: draft.cost().points + 200 }
    moves = propose(draft, edit rng)
    if attempt(edit draft, moves, cost => cost <= limit) {
      for move in moves { expected[move.girl] = move.to }
    }

    beds = bunks.give_out(draft.layout)
    expect draft.layout.room_of == expected and case.allows(beds)
    expect draft.cost() == case.cost(beds, 1) and draft.cost() <= limit
  }
}
