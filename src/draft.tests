import ./cases { Variety }

test "the running cost is right after any changes" {
  case = each(Variety.small, Variety.matrons).case(each(0..150))
  var draft = Draft(Layout(case.hostel, case.requests), 1)
  for beds in case.every_plan() {
    for girl, bed in beds { draft.enter(girl, case.hostel.beds[bed].room) }
    expect draft.cost() == case.cost(beds, 1)
    expect Draft(draft.layout, 0).cost() == case.cost(beds, 0)
    for girl in 0..beds.size { draft.leave(girl) }
  }
}
