import random
import ./beds_sheet
import ./cases { Variety }
import ./model { Case }
import ./plan as plans
import ./pupils_sheet
import ./samples { beds_text, pupils_text, requests_of }

// Reads the lists as a girl would: each line, with the room or the friends' heading that it's
// under.
fn read_back(lists: Str) -> List<Text> {
  var room = "", lines = List<Text>()
  for line in lists.lines()[1..] {
    words = line.words().map(word => "{word}")
    match words {
      [] => {}
      ["Room", name, ..] => room = name
      ["Friends", ..] => room = line
      else => lines.push("{room} {words.join(" ")}")
    }
  }

  lines
}

fn expected_lines(plan: Plan) -> List<Text> {
  hostel = plan.hostel
  var occupants: List<Text> = hostel.beds.map(bed => if bed.is_closed { "(closed)" } else { "-" })
  for girl, pupil in hostel.pupils {
    var role = if pupil.role is :newcomer { ", new" } else { "" }
    for other, younger in hostel.pupils {
      if pupil.role is :senior
          and younger.role is :newcomer
          and younger.year < pupil.year
          and hostel.beds[plan.beds[other]].room == hostel.beds[plan.beds[girl]].room {
        role = ", senior"
      }
    }

    occupants[plan.beds[girl]] = "{pupil.name} year {pupil.year}{role}"
  }

  List.filled_by(hostel.beds.size, number => {
    bed = hostel.beds[number]
    "{hostel.rooms[bed.room].name} bed {bed.name} {if bed.is_low { "low" } else { "high" }} {occupants[number]}"
  })
}

// It never looks at the requests, which many of the cases have.
fn expected_friends(case: Case, beds: [Size]) -> List<Text> {
  rooms = beds.map(bed => case.hostel.beds[bed].room)
  var rows = List<Text>()
  for girl in 0..rooms.size {
    for friend in girl + 1..rooms.size {
      if case.ranks_above_roommates(rooms, girl, friend)
          and case.ranks_above_roommates(rooms, friend, girl) {
        ending = if case.could_share(girl, friend) { "waiting" } else { "cannot share" }
        rows.push("G{girl} (R{rooms[girl]}) and G{friend} (R{rooms[friend]}) {ending}")
      }
    }
  }

  rows.map(row => "Friends who asked to share: {rows.size} {row}")
}

test "the lists show every bed once, with its girl, then the parted friends, and nothing more" {
  case = each(Variety.all).case(each(0..100))
  for beds in case.every_plan().first_items(20) {
    plan = plans.approve(case.hostel, case.requests, beds) else panic("the model allows it")
    expect read_back(bed_lists(plan)) == expected_lines(plan) + expected_friends(case, beds)
  }
}

test "a room's beds are listed together, however the sheet was sorted" {
  var rng = random.new(each(0..20)), rows = beds_text("LHL lh l hh").lines().map(row => "{row}")
  rng.shuffle(edit rows[1..])
  building = beds_sheet.read(rows.join("\n"))
  hostel = pupils_sheet.read(pupils_text(["A,1,new", "B,4,senior", "C,2", "D,2", "E,3"]), building)
  plan =
    plans.approve(hostel, requests_of(hostel, []), [6, 1, 4, 0, 3]) else panic("nobody has a need")
  expect read_back(bed_lists(plan)).sorted() == expected_lines(plan).sorted()
}
