import ./layout { Layout }
import ./samples { hostel_of, requests_of }

fn pairs_of(pupils: [Text]) -> List<List<Size>> {
  hostel = hostel_of("llllllll", pupils)
  form(Draft(Layout(hostel, requests_of(hostel, [])), 0))
}

fn rooms_of(rooms: Str, pupils: [Text]) -> List<Size?> {
  hostel = hostel_of(rooms, pupils)
  var draft = Draft(Layout(hostel, requests_of(hostel, [])), 0)
  combine_into_rooms(edit draft)
  draft.layout.room_of
}

test "the strongest mutual wish is paired first" {
  expect pairs_of(["A,2,,,,B;C", "B,3,,,,C;A", "C,4,,,,B;A", "D,5,,,,A"]) == [[1, 2], [0], [3]]
}

test "the others are paired by year and study hours" {
  pupils: List<Text> = [
    "A,2,,19:00-21:00", "B,3,,19:00-21:00", "C,2,,5:00-7:00", "D,2,,19:00-21:00",
  ]
  expect pairs_of(pupils) == [[0, 3], [1], [2]]
}

test "a pair of newcomers joins the senior" {
  expect rooms_of("lll lll", ["A,1,new", "B,3", "C,1,new", "D,4,senior", "E,3"]) == [0, 1, 0, 0, 1]
}

test "a pair is split if no room can take both" {
  expect rooms_of("LH lh", ["A,2,,,low,B", "B,2,,,low;ground,A"]) == [1, 0]
}
