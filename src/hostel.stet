// The hostel as the matron describes it. A room, a bed or a girl is known by its position in its
// list.
import ./study

pub data Room { name: Text, is_ground: Bool, beds: List<Size> }
pub data Bed { room: Size, name: Text, is_low: Bool }

pub data Building { rooms: List<Room>, beds: List<Bed> }
  where every bed in beds { bed.room < rooms.size }

// A senior is a returning girl who is willing to look after newcomers.
pub type Role = newcomer | returning | senior

pub data Needs { low_bunk: Bool = false, ground_floor: Bool = false }

pub data Pupil {
  name: Text,
  year: Size,
  role: Role,
  study: study.Hours,
  needs: Needs,
  wishes: List<Size>,  // The girls that she'd like to share with, her first choice first.
  home_room: Size?,    // Where she sleeps now, if she's settled.
  home_bed: Size?,
}

pub fn Pupil.can_look_after(self, newcomer: Pupil) -> Bool {
  @role is :senior and @year > newcomer.year
}

pub data Hostel { rooms: List<Room>, beds: List<Bed>, pupils: List<Pupil> }
  where (every bed in beds { bed.room < rooms.size }) and every pupil in pupils {
    every friend in pupil.wishes { friend < pupils.size }
  }
