// Why a Layout's running counts stay right.
part of layout

proof fn one_girl_moves(pupils: [Pupil], room_of: [Size?], girl: Size, to: Size?) {
  require girl < room_of.size, room_of.size == pupils.size
  claim every place: Size? {
    every kind: Kind {
      count_girls(pupils, room_of.with_item_at(girl, to), place, kind)
        == count_girls(pupils, room_of, place, kind)
          + if space.needs_kind(pupils[girl].needs, kind) {
            Int(to == place) - Int(room_of[girl] == place)
          } else {
            0
          }
    }
  }
}

proof fn one_room_changes(
  shapes: [Shape],
  members: [List<Size>],
  low_needed: [Int],
  new_members: [List<Size>],
  new_low_needed: [Int],
  room: Size,
  kind: Kind,
) {
  require room < shapes.size, members.size == shapes.size, low_needed.size == shapes.size
  require new_members.size == shapes.size, new_low_needed.size == shapes.size
  require every other in 0..shapes.size {
    other == room
      or (new_members[other].size == members[other].size
        and new_low_needed[other] == low_needed[other])
  }

  claim count_free(shapes, new_members, new_low_needed, kind, shapes.size)
      - free_in(shapes[room], new_members[room].size, new_low_needed[room], kind)
    == count_free(shapes, members, low_needed, kind, shapes.size)
      - free_in(shapes[room], members[room].size, low_needed[room], kind)

  sum_differs_at(
    range_list(0, shapes.size),
    room,
    each => free_in(shapes[each], new_members[each].size, new_low_needed[each], kind),
    each => free_in(shapes[each], members[each].size, low_needed[each], kind),
  )
}
