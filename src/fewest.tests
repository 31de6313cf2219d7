import ./bunks
import ./cases { Variety }

test "from the worst plan of a small hostel, it finds the fewest moves for the most seniors" {
  case = each(Variety.all).case(each(0..500))
  plans = case.every_plan()
  worst = plans.max_by(beds => (case.without_senior(beds), case.moves(beds))) else return
  var layout = Layout(case.hostel, case.requests)
  for girl, room in case.rooms(worst) { layout.enter(girl, room) }
  if moves(layout, 10_000) is some(rooms) {
    for girl in 0..rooms.size { layout.leave(girl) }
    for girl, room in rooms { layout.enter(girl, room) }
  }

  found = bunks.give_out(layout)
  expect case.allows(found)
  expect plans.map(beds => (case.without_senior(beds), case.moves(beds))).min()
    == (case.without_senior(found), case.moves(found))
}
