// Whether a girl can have the place that the matron has fixed for her.
import ./hostel { Building, Pupil }
import ./sheet { BadRow }

// Fails unless her fix can be kept along with those of the girls `above` her in the sheet, given
// their needs and hers. The girls who aren't fixed are left to the planner.
pub fn check(pupil: Pupil, above: [Pupil], building: Building) {
  fix = pupil.fix else return
  room = building.rooms[fix.room]
  if pupil.needs.ground_floor and not room.is_ground {
    fail BadRow { message: "she needs the ground floor, but room {room.name} isn't on it" }
  }

  if fix.bed is some(number) {
    bed = building.beds[number]
    place = "bed {bed.name} in room {room.name}"
    if bed.is_closed { fail BadRow { message: "{place} is closed" } }
    if above.any(other => other.fix == fix) {
      fail BadRow { message: "an earlier row has fixed another girl in {place}" }
    }

    if pupil.needs.low_bunk and not bed.is_low {
      fail BadRow { message: "she needs a low bunk, but {place} is a high one" }
    }
  }

  open = room.open_beds(building.beds)
  if above.count(other => other.fix?.room == fix.room) >= open.size {
    fail BadRow {
      message: "room {room.name} has {open.size.with_noun("open bed", "open beds")}, too few for her and the girls fixed there above",
    }
  }

  low_taken = above.count(other => other.fix?.room == fix.room and takes_low_bunk(other, building))
  if takes_low_bunk(pupil, building) and low_taken >= open.count(bed => building.beds[bed].is_low) {
    fail BadRow {
      message: "room {room.name} has too few open low bunks for her and the girls fixed there above",
    }
  }
}

fn takes_low_bunk(pupil: Pupil, building: Building) -> Bool {
  pupil.needs.low_bunk or (pupil.fix?.bed is some(bed) and building.beds[bed].is_low)
}
