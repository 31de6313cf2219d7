// Random hostels for the other tests. Some tests rely on particular seeds, so a change here mustn't
// alter what's drawn, or in what order.
import random
import ./hostel { Pupil }
import ./model { Case }

// These hostels are small enough for the model to find every plan.
pub type Variety = small | tangled | matrons

// The numbers are the most that a hostel has. `requests` is the chance that one girl asks to be
// kept from another.
data Mix {
  rooms: Int,
  beds_in_room: Int,
  girls: Int,
  requests: F64,
  settled: F64,
  closed: F64 = 0.0,
  fixed: F64 = 0.0,
}

fn Variety.mix(self) -> Mix {
  match self {
    :small => Mix { rooms: 4, beds_in_room: 3, girls: 6, requests: 0.08, settled: 0.5 }

    // Most of its girls are settled, and so many are kept apart that few can move without another.
    :tangled => Mix { rooms: 3, beds_in_room: 5, girls: 7, requests: 0.15, settled: 0.8 }

    // The matron has closed some of its beds, and fixed some of its girls.
    :matrons => Mix {
      rooms: 4,
      beds_in_room: 4,
      girls: 6,
      requests: 0.04,
      settled: 0.7,
      closed: 0.2,
      fixed: 0.35,
    }
  }
}

pub fn Variety.case(self, seed: Int) -> Case {
  mix = @mix()
  var rng = random.new(seed), rooms = "", homes = List<Text>()
  for room in 0..1 + rng.below(mix.rooms) {
    letters = if rng.chance(0.5) { "LH" } else { "lh" }
    for bed in 0..1 + rng.below(mix.beds_in_room) {
      at = rng.below(2)
      rooms.add(letters[at..at + 1])
      if happens(edit rng, mix.closed) { rooms.add("x") }
      homes.push("R{room},{bed + 1}")
    }

    rooms.add(" ")
  }

  rng.shuffle(edit homes)
  count = max(0, min(mix.girls, homes.size - rooms.count("x") + 1) - rng.below(3))
  var pupils = List<Text>(), rows = List<Text>()
  for girl in 0..count {
    role = pick(edit rng, ["new", "senior", ""])
    study = pick(edit rng, ["", "19:00-21:00", "20:00-23:00"])
    needs = pick(edit rng, ["", "", "", "", "", "", "", "low", "ground", "low;ground"])
    others = List.filled_by(count, other => other).filter(other => other != girl)
    wishes = rng.sample(others, rng.below(others.size + 1)).map(other => "G{other}").join(";")
    home: Text = if girl < homes.size and rng.chance(mix.settled) { homes[girl] } else { "," }
    pupils.push("G{girl},{1 + rng.below(4)},{role},{study},{needs},{wishes},{home}")
    for other in others {
      if rng.chance(mix.requests) { rows.push("G{girl},G{other}") }
    }
  }

  // Fixes and requests that are mistakes never reach the planner, and have tests of their own.
  for girl in 0..count {
    if not happens(edit rng, mix.fixed) { continue }
    place = pick(edit rng, homes)
    var tried = copy pupils
    tried[girl].add(",{if rng.chance(0.5) { place[..] } else { place.cut(',').0 }}")
    _ = Case(rooms, tried, rows) catch _ { continue }
    pupils = tried
  }

  Case(rooms, pupils, rows)
}

// Draws nothing for what a hostel never has, so that a new chance leaves the old hostels alone.
fn happens(edit rng: random.Rng, chance: F64) -> Bool { chance > 0.0 and rng.chance(chance) }

fn pick(edit rng: random.Rng, words: [Text]) -> Text { words[rng.below(words.size)] }

// Returns the cells that fix a girl in this room, or in this bed of it, if she's to be fixed.
fn drawn_fix(edit rng: random.Rng, chance: F64, room: Int, bed: Int) -> Text {
  if not happens(edit rng, chance) { return "" }
  if rng.chance(0.5) { "R{room}" } else { "R{room},{bed + 1}" }
}

// Puts a girl in every open bed, and then gives them many needs and requests which that plan meets.
// `strictness` is the chance that a girl is fixed where that plan has her, or that a room has a
// closed bed.
pub fn full_hostel_with_a_plan(seed: Int, strictness: F64) -> Case {
  var rng = random.new(seed), rooms = "", pupils = List<Text>(), room_of = List<Int>()
  for room in 0..4 + rng.below(8) {
    is_ground = rng.chance(0.4)
    for bed in 0..1 + rng.below(6) {
      is_low = rng.chance(0.5)
      letter = if is_low { "l" } else { "h" }
      rooms.add(if is_ground { letter.upper_ascii() } else { letter })
      low = if is_low and rng.chance(0.6) { "low" } else { "" }
      ground = if is_ground and rng.chance(0.5) { "ground" } else { "" }
      fix = drawn_fix(edit rng, strictness, room, bed)
      pupils.push("G{pupils.size},2,,,{low};{ground},,R{rng.below(4)},,{fix}")
      room_of.push(room)
    }

    if happens(edit rng, strictness) {
      rooms.add(if is_ground { "Lx" } else { "lx" })
    }

    rooms.add(" ")
  }

  var rows = List<Text>()
  for _ in 0..rng.below(3 * pupils.size) {
    (girl, other) = (rng.below(pupils.size), rng.below(pupils.size))
    if room_of[girl] != room_of[other] { rows.push("G{girl},G{other}") }
  }

  rng.shuffle(edit pupils)
  Case(rooms, pupils, rows)
}

// Fills every bed, and only puts newcomers in rooms with a senior. Then it takes away the rooms of
// the newcomers and of some others. So there's a plan that lacks no senior and moves nobody.
pub fn full_hostel_with_a_flawless_plan(seed: Int, strictness: F64 = 0.0) -> Case {
  var rng = random.new(seed), rooms = "", pupils = List<Text>()
  sizes = List.filled_by(3 + rng.below(2), _ => 4 + 4 * rng.below(3))
  for room, size in sizes {
    rooms.add("{"lh".repeat(size / 2)}{if happens(edit rng, strictness) { "lx" } else { "" }} ")
    has_senior = room > 0 and rng.chance(0.8)
    senior_year = 2 + rng.below(4)
    for bed in 0..size {
      girl = pupils.size
      friend = (girl + 1 + rng.below(sizes.sum() - 1)) % sizes.sum()
      need = if bed % 2 == 0 and rng.chance(0.3) { "low" } else { "" }
      home: Text = if rng.chance(0.7) { "R{room}" } else { "" }
      fix = drawn_fix(edit rng, strictness, room, bed)
      pupils.push(
        if has_senior and bed == 0 {
          "G{girl},{senior_year},senior,,{need},G{friend},{home},,{fix}"
        } else if has_senior and rng.chance(0.8) {
          "G{girl},{1 + rng.below(senior_year - 1)},new,,{need},G{friend},,,{fix}"
        } else {
          "G{girl},3,,,{need},G{friend},{home},,{fix}"
        }
      )
    }
  }

  rng.shuffle(edit pupils)
  Case(rooms, pupils)
}

// Draws a plan for a few dormitories, in which every newcomer has a senior. Then it says that some
// seniors live elsewhere, and that some girls are late or live among a group whom they're kept
// from. Returns the hostel, and how many girls that plan moves.
pub fn dormitories_with_a_plan(seed: Int, has_seniors: Bool, loners: Size) -> (Case, Int) {
  var rng = random.new(seed), rooms = "", room_of = List<Int>(), has_low = List<Bool>()
  var roles = List<Text>(), homes = List<Int?>()
  count = 2 + rng.below(2)
  for room in 0..count {
    size = 10 * (1 + rng.below(4))
    rooms.add("{(if room == 0 { "LH" } else { "lh" }).repeat(size / 2)} ")
    senior_year = if has_seniors and room > 0 { 4 + 2 * rng.below(2) } else { 0 }
    for bed in 0..size - rng.below(if has_seniors and room == 0 { size / 2 } else { 3 }) {
      if senior_year > 0 and bed == 0 {
        roles.push("{senior_year},senior")
        homes.push(rng.below(count))
      } else if senior_year > 0 and rng.chance(0.95) {
        roles.push("{if rng.chance(0.2) { senior_year - 1 } else { 1 }},new")
        homes.push(none)
      } else {
        roles.push("2,")
        homes.push(room)
      }

      room_of.push(room)
      has_low.push(bed % 2 == 0)
    }
  }

  girls = List.filled_by(room_of.size, girl => girl)
  var rows = List<Text>()
  for loner in rng.sample(girls, loners) {
    other_room = (room_of[loner] + 1 + rng.below(count - 1)) % count
    homes[loner] = if rng.chance(0.5) { other_room } else { none }
    for other in rng.sample(girls.filter(girl => room_of[girl] == other_room), 12) {
      rows.push("G{loner},G{other}")
    }
  }

  var pupils = girls.map(girl => {
    low = if has_low[girl] and rng.chance(0.2) { "low" } else { "" }
    ground = if room_of[girl] == 0 and rng.chance(0.1) { "ground" } else { "" }
    friend = (girl + 1 + rng.below(girls.size - 1)) % girls.size
    home = homes[girl].map(room => "R{room}") else ""
    "G{girl},{roles[girl]},,{low};{ground},G{friend},{home}"
  })

  rng.shuffle(edit pupils)
  moves = girls.count(girl => homes[girl] is some(home) and home != room_of[girl])
  (Case(rooms, pupils, rows), moves)
}

// Settles the girls in these beds, but for one who comes late.
pub fn with_late_girl(case: Case, beds: [Size], late: Size) -> Case {
  pupils = List.filled_by(beds.size, girl => Pupil {
    ..case.hostel.pupils[girl],
    home_room: if girl == late { none } else { case.hostel.beds[beds[girl]].room },
    home_bed: if girl == late { none } else { beds[girl] },
  })

  case.with_pupils(pupils, case.requests)
}
