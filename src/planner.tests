import ./apart
import ./beds_sheet
import ./cases {
  Variety, dormitories_with_a_plan, full_hostel_with_a_flawless_plan, full_hostel_with_a_plan,
  with_late_girl,
}
import ./findings
import ./model { Case }
import ./posted
import ./pupils_sheet
import ./report
import ./samples { beds_text, hostel_of, pupils_text }

fn rooms_for(rooms: Str, pupils: [Text], rows: [Text] = [], moves: Size = 2) -> List<Size> {
  case = Case(rooms, pupils, rows)
  case.rooms(make_plan(case.hostel, case.requests, moves).beds)
}

test "finds a plan whenever there is one" {
  case = each(Variety.all).case(each(0..400))
  made = make_plan(case.hostel, case.requests, 2, rounds: 10) catch refusal {
    expect refusal is not :gave_up
    expect case.every_plan().is_empty()
    return
  }

  expect made.beds.size == case.hostel.pupils.size and case.allows(made.beds)
}

// The claims would let it give up, or panic, on every hostel.
test "finds a plan for a full hostel with many needs and requests" {
  case = full_hostel_with_a_plan(each(0..300), each(0.0, 0.2, 0.7))
  made = make_plan(case.hostel, case.requests, 2, rounds: 10)
  expect made.beds.size == case.hostel.pupils.size and case.allows(made.beds)
}

expect "{NoPlan.gave_up}".ends_with("though there may be one")
expect rooms_for("", []) == []

fn usual_moves_for(settled: Size) -> Size {
  pupils =
    List.filled_by(settled + 20, girl => "G{girl},2,,,,,{if girl < settled { "R0" } else { "" }}")
  usual_moves(hostel_of("l", pupils))
}

test usual_moves_for {
  0   => 2
  29  => 2
  30  => 3
  159 => 15
}

test "settled girls stay where they are" {
  expect rooms_for("lh lh", ["A,2", "B,2,,,,,R0", "C,2,,,,,R1", "D,2,,,,,R0"]) == [1, 0, 1, 0]
}

test "a settled girl makes way for one who needs her room" {
  expect rooms_for("L l", ["A,2,,,,,R0", "B,2,,,ground"]) == [1, 0]
}

test "a request parts two settled girls, and only one of them moves" {
  rooms = rooms_for("lh lh", ["A,2,,,,B,R0", "B,2,,,,A,R0"], ["A,B"])
  expect rooms.sorted() == [0, 1]
}

test "a girl whose bed is closed stays in her room if she can, and moves if she can't" {
  expect rooms_for("lxhh hh", ["A,2,,,,,R0,1", "B,2,,,,,R0,2", "C,2,,,,,R1,1"], moves: 0)
    == [0, 0, 1]
  expect rooms_for("lxh hh", ["A,2,,,,,R0,1", "B,2,,,,,R1,1"], moves: 0) == [0, 1]
  expect rooms_for("lxhx hh", ["A,2,,,,,R0,1", "B,2,,,,,R1,1"], moves: 0) == [1, 1]
}

test "a closed bed doesn't make a room a shared one" { expect rooms_for("ll llx", ["A,2"]) == [1] }

test "a move that a fix calls for uses up the allowance" {
  pupils: List<Text> = ["A,2,,,,B,R0", "B,2,,,,A,R1", "C,2,,,,,R2,,R3"]
  expect rooms_for("l ll l l", pupils, moves: 1) == [0, 1, 3]
  expect rooms_for("l ll l l", pupils, moves: 2) == [1, 1, 3]
}

test "a girl who is kept from a fixed one is the one who moves" {
  expect rooms_for("lh lh", ["A,2,,,,,R0", "B,2,,,,,R0,,R0"], each(["A,B"], ["B,A"])) == [1, 0]
}

test "a small hostel gets the best plan there is" {
  seed = each(0..200)
  case = each(Variety.small, Variety.matrons).case(seed)
  moves = seed % 3
  lowest = case.every_plan().map(beds => case.cost(beds, moves)).min() else return
  expect case.cost(make_plan(case.hostel, case.requests, moves).beds, moves) == lowest
}

test "girls whom requests tie together are moved as one, and no more than is needed" {
  pupils: List<Text> = [
    "G0,1,new,19:00-21:00",
    "G1,4,senior,19:00-21:00,,G4;G3,R0,1",
    "G2,3,,4:00-6:00,,G3,R1,2",
    "G3,2,,,low,G2;G4;G1,R0,3",
    "G4,2,senior,,,G0;G3;G1,R1,1",
  ]
  expect rooms_for("HHHH hllh", pupils, ["G0,G1", "G4,G2", "G4,G2", "G2,G0"], moves: 0)
    == [1, 0, 0, 1, 1]
}

// Exchanges and rotations alone miss the best plan for these, and for two they miss a senior.
test "a tangled hostel gets the best plan there is" {
  seed = each(1355, 3371, 7551, 10339, 11106, 18866, 20870, 22001, 22543)
  case = Variety.tangled.case(seed)
  moves = seed % 3
  lowest = case.every_plan().map(beds => case.cost(beds, moves)).min()
  expect lowest == case.cost(make_plan(case.hostel, case.requests, moves).beds, moves)
}

// This doesn't look at the table of points, which the planner and the model's cost both use.
fn harm(case: Case, beds: [Size], allowed_moves: Int) -> (Int, Int) {
  (case.without_senior(beds), max(0, case.moves(beds) - allowed_moves))
}

test "no newcomer lacks a senior needlessly, and nobody is moved beyond the allowance for a wish" {
  seed = each(0..200)
  case = each(Variety.tangled, Variety.matrons).case(seed)
  moves = seed % 3
  least = case.every_plan().map(beds => harm(case, beds, moves)).min() else return
  expect harm(case, make_plan(case.hostel, case.requests, moves).beds, moves) == least
}

// The search once missed a senior for the first of these, and the best plan for the rest. It still
// misses that for 6647 and 11768.
test "where the search is weakest, it only loses what matters less than seniors and the allowance" {
  (variety, seed) = each(
    (Variety.small, 22660),
    (Variety.tangled, 6647),
    (Variety.tangled, 6911),
    (Variety.small, 11768),
    (Variety.small, 20708),
  )
  case = variety.case(seed)
  moves = seed % 3
  least = case.every_plan().map(beds => harm(case, beds, moves)).min()
  expect least == harm(case, make_plan(case.hostel, case.requests, moves).beds, moves)
}

test "settled friends are brought together only within the allowance of moves" {
  pupils: List<Text> = ["A,2,,,,C,R0", "B,2,,,,,R0", "C,2,,,,A,R1", "D,2,,,,,R1"]
  expect rooms_for("lh lh", pupils, moves: 1) == [0, 0, 1, 1]
  rooms = rooms_for("lh lh", pupils, moves: 2)
  expect rooms[0] == rooms[2]
}

test "a girl with 25 friends in the dormitory isn't moved there when no moves are allowed" {
  friends = List.filled_by(25, girl => "G{girl}")
  pupils = ["A,2,,,,{friends.join(";")},R1"] + friends.map(friend => "{friend},2,,,,A,R0")
  expect rooms_for("{"l".repeat(26)} l", pupils, moves: 0)[0] == 1
}

// The senior and all of the newcomers only fit in R0, where as many girls are settled.
fn dormitories_to_exchange(newcomers: Size) -> List<Size> {
  pupils = ["Senior,4,senior"]
    + List.filled_by(newcomers, girl => "New{girl},1,new")
    + List.filled_by(newcomers, girl => "Old{girl},2,,,,,R0")
  rooms_for("{"l".repeat(newcomers + 1)} {"l".repeat(newcomers)}", pupils, moves: 0)
}

test "the last newcomer gets a senior, even if a dormitory of 24 has to move" {
  expect dormitories_to_exchange(24)[..25].all(room => room == 0)
}

test "however many girls have to move, seniors come first" {
  newcomers = each(2, 5, 10, 20, 30, 40)
  expect dormitories_to_exchange(newcomers)[..=newcomers].all(room => room == 0)
}

// Everyone is settled in one of two dormitories. A few favorites wish for all of the girls in the
// other one, who wish for them too.
test "however many wishes it would meet, nobody is moved beyond the allowance" {
  size = each(4, 10, 20, 40)
  favorites = each(1, 2, 5)
  allowed = each(0, 1, 3)
  pupils = List.filled_by(2 * size, girl => {
    friends = List
      .filled_by(if girl < favorites { 2 * size } else { favorites }, other => other)
      .filter(other => other % 2 != girl % 2)
    "G{girl},2,,,,{friends.map(friend => "G{friend}").join(";")},R{girl % 2}"
  })

  case = Case("{"l".repeat(size + 2)} ".repeat(2), pupils)
  expect case.moves(make_plan(case.hostel, case.requests, allowed, rounds: 50).beds) <= allowed
}

test "a settled senior moves to the newcomers, even if no moves are allowed" {
  pupils: List<Text> = ["A,4,senior,,,B,R0", "B,4,senior,,,A,R0", "C,1,new", "D,1,new"]
  rooms = rooms_for("lh lh", pupils, moves: 0)
  expect rooms[..2].sorted() == [0, 1] and rooms[2..].sorted() == [0, 1]
}

test "study hours decide between rooms that are otherwise alike" {
  pupils: List<Text> = [
    "A,2,,5:00-7:00,,,R0", "B,2,,21:00-23:00,,,R1", "C,3,,21:00-23:00", "D,3,,5:00-6:30",
  ]
  expect rooms_for("lh lh", pupils) == [0, 1, 1, 0]
}

fn plan_for_shuffled(rooms: Str, take pupils: List<Text>, seed: Int, moves: Size = 0) -> Plan {
  var rng = random.new(seed)
  rng.shuffle(edit pupils)
  case = Case(rooms, pupils)
  make_plan(case.hostel, case.requests, moves)
}

test "finds the rooms that circles of friends would fill exactly" {
  var rooms = "", pupils = List<Text>()
  for room in 0..18 {
    size = 2 + room % 3 * 2
    rooms.add("{"l".repeat(size)} ")
    for at in 0..size {
      friends = Set.of([(at + 1) % size, (at + size - 1) % size]).keys()
      pupils.push("G{room}-{at},2,,,,{friends.map(friend => "G{room}-{friend}").join(";")}")
    }
  }

  made = plan_for_shuffled(rooms, pupils, each(0..3))
  for girl, pupil in made.hostel.pupils {
    expect pupil.wishes.all(friend => made.room_of(friend) == made.room_of(girl))
  }
}

// Only the three large rooms can hold a senior with five newcomers, and settled girls fill them.
test "just enough seniors are made to go around, with no needless move" {
  var pupils = List<Text>()
  for girl in 0..15 { pupils.push("New{girl},1,new") }
  for girl in 0..3 {
    pupils.push("Senior{girl},4,senior,,,Senior{(girl + 1) % 3},R3")
  }

  for girl in 0..18 { pupils.push("Large{girl},3,,,,,R{girl / 6}") }
  for girl in 0..30 { pupils.push("Small{girl},2,,,,,R{4 + girl / 3}") }

  made = plan_for_shuffled("llllll ".repeat(3) + "lll ".repeat(16), pupils, each(0..3))
  expect findings.without_a_senior(made).is_empty()
  for girl, pupil in made.hostel.pupils {
    if pupil.name.starts_with("Small") { expect pupil.home_room == made.room_of(girl) }
  }
}

// The ten newcomers just fit in R1 and R2, where the two seniors are settled.
test "nobody is moved when the newcomers can all go to the seniors" {
  wishes = [15, 18, 11, 5, 22, 6, 9, 20, 7, 7, 7, 12, 8, 5, 1, 23, 3, 16, 21, 2, 15, 5, 6, 4]
  pupils = List.filled_by(24, girl => match girl {
    0..=5 | 10 | 11 => "G{girl},4,,,,G{wishes[girl]},R0"
    6..=9 => "G{girl},4,,,,G{wishes[girl]}"
    12 => "G{girl},4,senior,,,G{wishes[girl]},R1"
    16 => "G{girl},4,senior,,,G{wishes[girl]},R2"
    else => "G{girl},1,new,,,G{wishes[girl]}"
  })

  rooms = rooms_for("llllllllllll llll llllllll", pupils, moves: 0)
  expect rooms[..12].all(room => room == 0) and rooms[12] == 1 and rooms[16] == 2
}

test "in a full hostel, nobody is moved or lacks a senior if there's no need" {
  set_time_limit(120s)
  case = full_hostel_with_a_flawless_plan(each(0..40))
  expect harm(case, make_plan(case.hostel, case.requests, 0).beds, 0) == (0, 0)
}

test "nor is anyone moved, or left without a senior, because other girls are fixed" {
  set_time_limit(120s)
  case = full_hostel_with_a_flawless_plan(each(0..10), each(0.2, 0.7))
  expect harm(case, make_plan(case.hostel, case.requests, 0).beds, 0) == (0, 0)
}

test "six dormitories with three seniors take eight moves" {
  set_time_limit(120s)
  var pupils: List<Text> = ["S1,6,senior,,,,R1", "S2,4,senior,,,,R1", "S3,6,senior,,,,R2"]
  for room, count in [30, 0, 6, 7, 24, 1] {
    for girl in 0..count { pupils.push("Old{room}-{girl},2,,,,,R{room}") }
  }

  for girl in 0..43 { pupils.push("New{girl},{if girl < 33 { 1 } else { 5 }},new") }
  case = Case([30, 12, 12, 16, 24, 20].map(size => "l".repeat(size)).join(" "), pupils)
  expect harm(case, make_plan(case.hostel, case.requests, 7).beds, 0) == (0, 8)
}

test "in large dormitories, requests and seniors move no more girls than a known plan does" {
  set_time_limit(120s)
  (has_seniors, loners) = each((false, 1), (false, 3), (true, 0), (true, 2))
  (case, enough) = dormitories_with_a_plan(each(0..40), has_seniors, loners)
  made = make_plan(case.hostel, case.requests, 0, rounds: 100)
  expect harm(case, made.beds, enough) == (0, 0)
}

// With no rounds, this can't be left to the luck of the search.
test "with no moves allowed, a late girl for whom there's a good empty bed moves nobody" {
  seed = each(0..100)
  case = match each(0..4) {
    0 => Variety.tangled.case(seed)
    1 => Variety.matrons.case(seed)
    2 => full_hostel_with_a_plan(seed, 0.1)
    else => dormitories_with_a_plan(seed, true, 3).0
  }

  before = make_plan(case.hostel, case.requests, 0, rounds: 10) catch _ { return }
  if before.beds.is_empty() or case.without_senior(before.beds) > 0 { return }

  // Those with the most requests, and seniors, are the hardest to place.
  girls = List
    .filled_by(before.beds.size, girl => girl)
    .sorted_by(
      girl => (
        -case.requests.pairs.count(pair => pair.0 == girl),
        case.hostel.pupils[girl].role is not :senior,
      )
    )
  rounds = each(0, 2)
  for late in girls.first_items(7) {
    term = with_late_girl(case, before.beds, late)
    expect harm(term, make_plan(term.hostel, term.requests, 0, rounds).beds, 0) == (0, 0)
  }
}

type Damaged = beds | pupils | apart

// Changes one byte of a sheet, or cuts the sheet off there.
test "a damaged sheet is refused or planned, and never crashes" (
  which: Damaged,
  position: u16,
  new_byte: u8?,
) {
  rows: List<Text> = [
    "A,4,senior,19:00-22:00,low;ground,B;C,R0,1,R0,1", "B,1,new,,,A", "\"C\",2,,,,,R1,,R1",
  ]
  var sheets = [
    beds_text("LH lhlx").into_bytes(),
    pupils_text(rows).into_bytes(),
    copy "pupil,apart from\nB,C\n".bytes,
  ]
  edit bytes = sheets[Int(which)]
  at = Int(position) % bytes.size
  if new_byte is some(byte) { bytes[at] = byte } else { bytes.truncate(at) }

  hostel = pupils_sheet.read(sheets[1], beds_sheet.read(sheets[0])) catch _ { return }
  requests = apart.read(sheets[2], hostel) catch _ { return }
  made = make_plan(hostel, requests, 2, rounds: 5) catch _ { return }
  expect hostel.pupils.all(pupil => posted.bed_lists(made).contains(pupil.name))
  expect report.for_matron(made, requests).starts_with("REPORT")
  saved = pupils_sheet.read(pupils_sheet.with_plan(sheets[1], made), beds_sheet.read(sheets[0]))
  expect saved.pupils.filter_map(pupil => pupil.home_bed) == made.beds
}
