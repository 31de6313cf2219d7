import ./cases { Variety }
import ./samples { hostel_of, requests_of }

fn beds_in(room: Str, pupils: [Text]) -> List<Size> {
  hostel = hostel_of(room, pupils)
  var layout = Layout(hostel, requests_of(hostel, []))
  for girl in reverse 0..pupils.size { layout.enter(girl, 0) }
  give_out(layout)
}

test "settled girls keep their beds" {
  expect beds_in("lhlh", ["A,1,new,,low", "B,3,,,,,R0,1", "C,3,,,,,R0,4"]) == [2, 0, 3]
}

test "low bunks go to those who need them, and then to the youngest" {
  expect beds_in("hll", ["A,3", "B,1", "C,5,,,low"]) == [0, 2, 1]
}

test "a settled girl gives up a low bunk only if it's needed" {
  expect beds_in("llh", ["A,3,,,,,R0,2", "B,3,,,,,R0,1", "C,3,,,low,,R0,3"]) == [1, 2, 0]
}

test "a girl whose bed is closed takes a free one, unless she needs another girl's" {
  expect beds_in("lxlh", ["A,1,,,,,R0,1", "B,3,,,,,R0,2"]) == [2, 1]
  expect beds_in("lxlh", ["A,1,,,low,,R0,1", "B,3,,,,,R0,2"]) == [1, 2]
}

test "a fixed bed goes to its girl, and whoever had it takes another" {
  expect beds_in("lhl", ["A,1,,,,,R0,1", "B,3,,,,,R0,2,R0,1", "C,3,,,,,R0,3"]) == [1, 0, 2]
  expect beds_in("lhl", ["A,1,,,low,,R0,1", "B,3,,,,,R0,2,R0,1", "C,3,,,,,R0,3,R0"]) == [2, 0, 1]
}

test "a girl who stays in her room only changes beds for a need, a fix or a closed bed, whoever shares it" {
  case = each(Variety.tangled, Variety.matrons).case(each(0..200))
  hostel = case.hostel
  for plan in case.every_plan().first_items(20) {
    var layout = Layout(hostel, case.requests)
    for girl, bed in plan { layout.enter(girl, hostel.beds[bed].room) }
    beds = give_out(layout)
    expect case.allows(beds)
    for girl, pupil in hostel.pupils {
      expect hostel.beds[beds[girl]].room == layout.room(girl)
      own = pupil.home_bed else continue
      if hostel.beds[own].room != layout.room(girl) or beds[girl] == own { continue }
      if hostel.beds[own].is_closed or case.is_fixed(own) or pupil.fix?.bed is not none { continue }
      if hostel.beds[own].is_low {
        expect not pupil.needs.low_bunk
          and beds.find(own) is some(other)
          and hostel.pupils[other].needs.low_bunk
      } else {
        expect pupil.needs.low_bunk
      }
    }
  }
}
