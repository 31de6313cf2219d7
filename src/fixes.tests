import random
import ./beds_sheet
import ./samples { beds_text, hostel_of, mistakes_of }

// Each girl is given as her needs, her fixed room and her fixed bed.
fn mistakes(rooms: Str, girls: [(Text, Text, Text)]) -> List<Text> {
  rows = List.filled_by(girls.size, at => "G{at},2,,,{girls[at].0},,,,{girls[at].1},{girls[at].2}")
  mistakes_of(() => hostel_of(rooms, rows))
}

test "a place that doesn't suit her, or is closed or taken, is refused" {
  expect mistakes("llxh", [
    ("ground", "R0", ""),
    ("", "R0", "2"),
    ("low", "R0", "3"),
    ("", "R0", "3"),
    ("", "r0", "3"),
  ])
    == [
      "2: she needs the ground floor, but room R0 isn't on it",
      "3: bed 2 in room R0 is closed",
      "4: she needs a low bunk, but bed 3 in room R0 is a high one",
      "6: an earlier row has fixed another girl in bed 3 in room R0",
    ]
}

test "the fifth girl for four open beds is refused" {
  expect mistakes("lhlhlx l", List.filled_by(5, _ => ("", "R0", "")))
    == ["6: room R0 has 4 open beds, too few for her and the girls fixed there above"]
}

test "of two girls for one low bunk, the later is refused, whichever of them needs it" {
  girls: List<(Text, Text, Text)> = [("low", "R0", ""), ("", "R1", ""), ("", "R0", "1")]
  expect mistakes("lh l", each(girls, girls.reversed()))
    == ["4: room R0 has too few open low bunks for her and the girls fixed there above"]
}

// Tries every way to give these girls their beds, of those that aren't `taken`.
fn can_all_be_kept(building: Building, girls: [(Text, Text, Text)], taken: [Size]) -> Bool {
  (needs, room_name, bed_name) = girls.first() else return true
  for number, bed in building.beds {
    room = building.rooms[bed.room]
    if bed.is_closed or taken.has(number) or room.name != room_name { continue }
    if bed_name != "" and bed.name != bed_name { continue }
    if needs.contains("low") and not bed.is_low { continue }
    if needs.contains("ground") and not room.is_ground { continue }
    if can_all_be_kept(building, girls[1..], taken + [number]) { return true }
  }

  false
}

test "a fix is refused exactly when it can't be kept with those above, and its room is named" {
  var rng = random.new(each(0..1000)), rooms = ""
  for letters in ["LH", "lh"] {
    for _ in 0..4 {
      at = rng.below(2)
      rooms.add("{letters[at..at + 1]}{if rng.chance(0.2) { "x" } else { "" }}")
    }

    rooms.add(" ")
  }

  needs: List<Text> = ["", "", "", "low", "low", "ground", "low;ground"]
  girls: List<(Text, Text, Text)> = List.filled_by(
    9,
    _ => (
      needs[rng.below(needs.size)],
      "R{rng.below(2)}",
      if rng.chance(0.5) { "{1 + rng.below(4)}" } else { "" },
    ),
  )

  building = beds_sheet.read(beds_text(rooms))
  var kept = List<(Text, Text, Text)>(), refused = List<Int>()
  for at, girl in girls {
    if can_all_be_kept(building, kept + [girl], []) {
      kept.push(girl)
    } else {
      refused.push(at + 2)
    }
  }

  found = mistakes(rooms, girls)
  expect found.size == refused.size
  for at, row in refused {
    expect found[at].starts_with("{row}: ") and found[at].contains("room {girls[row - 2].1}")
  }
}
