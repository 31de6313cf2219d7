// Small random hostels, and a slow, obvious way to find every plan for one. It's written from the
// spec, and uses none of the planner's code.
import random
import ./apart { Requests }
import ./hostel { Hostel }
import ./samples { hostel_of, requests_of }

pub data Case { hostel: Hostel, requests: Requests }

// Has up to 6 girls, and up to 4 rooms of up to 3 beds.
pub fn small_case(seed: Int) -> Case {
  var rng = random.new(seed), rooms = "", homes = List<Text>()
  for room in 0..1 + rng.below(4) {
    letters = if rng.chance(0.5) { "LH" } else { "lh" }
    for bed in 0..1 + rng.below(3) {
      at = rng.below(2)
      rooms.add(letters[at..at + 1])
      homes.push("R{room},{bed + 1}")
    }

    rooms.add(" ")
  }

  rng.shuffle(edit homes)
  count = max(0, min(6, homes.size + 1) - rng.below(3))
  var pupils = List<Text>(), rows = List<Text>()
  for girl in 0..count {
    role = pick(edit rng, ["new", "senior", ""])
    study = pick(edit rng, ["", "19:00-21:00", "20:00-23:00"])
    needs = pick(edit rng, ["", "", "", "", "", "", "", "low", "ground", "low;ground"])
    others = List.filled_by(count, other => other).filter(other => other != girl)
    wishes = rng.sample(others, rng.below(others.size + 1)).map(other => "G{other}").join(";")
    home: Text = if girl < homes.size and rng.chance(0.5) { homes[girl] } else { "" }
    pupils.push("G{girl},{1 + rng.below(4)},{role},{study},{needs},{wishes},{home}")
    for other in others {
      if rng.chance(0.08) { rows.push("G{girl},G{other}") }
    }
  }

  hostel = hostel_of(rooms, pupils)
  Case { requests: requests_of(hostel, rows), hostel }
}

fn pick(edit rng: random.Rng, words: [Text]) -> Text { words[rng.below(words.size)] }

// Whether these beds suit the first girls, as many as there are beds.
pub fn Case.allows(self, beds: [Size]) -> Bool {
  for girl, number in beds {
    bed = @hostel.beds[number]
    needs = @hostel.pupils[girl].needs
    if needs.low_bunk and not bed.is_low { return false }
    if needs.ground_floor and not @hostel.rooms[bed.room].is_ground { return false }
    for other, hers in beds {
      if other != girl and hers == number { return false }
      if @hostel.beds[hers].room == bed.room and @requests.pairs.has((girl, other)) { return false }
    }
  }

  true
}

// Returns one list of beds for each way in which the girls could share the rooms.
pub fn Case.every_plan(self) -> List<List<Size>> {
  var by_rooms = Map<List<Size>, List<Size>>(), beds = List<Size>()
  @add_plans(edit beds, edit by_rooms)
  by_rooms.values()
}

fn Case.add_plans(self, edit beds: List<Size>, edit by_rooms: Map<List<Size>, List<Size>>) {
  if not @allows(beds) { return }
  if beds.size == @hostel.pupils.size {
    by_rooms[beds.map(bed => @hostel.beds[bed].room)] = beds
    return
  }

  for bed in 0..@hostel.beds.size {
    beds.push(bed)
    @add_plans(edit beds, edit by_rooms)
    _ = beds.pop()
  }
}
