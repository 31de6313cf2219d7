import ./samples { hostel_of, requests_of }

fn beds_in(room: Str, pupils: [Text]) -> List<Size> {
  hostel = hostel_of(room, pupils)
  var layout = Layout(hostel, requests_of(hostel, []))
  for girl in reverse 0..pupils.size { layout.enter(girl, 0) }
  give_out(layout)
}

test "settled girls keep their beds" {
  expect beds_in("lhlh", ["A,1,new,,low", "B,3,,,,,R0,1", "C,3,,,,,R0,4"]) == [2, 0, 3]
}

test "low bunks go to those who need them, and then to the youngest" {
  expect beds_in("hll", ["A,3", "B,1", "C,5,,,low"]) == [0, 2, 1]
}

test "a settled girl gives up a low bunk only if it's needed" {
  expect beds_in("llh", ["A,3,,,,,R0,2", "B,3,,,,,R0,1", "C,3,,,low,,R0,3"]) == [1, 2, 0]
}
