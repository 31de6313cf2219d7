// The hostel as the matron describes it. A room, a bed or a girl is known by its position in its
// list.
import ./study

pub data Room { name: Text, is_ground: Bool, beds: List<Size> }
pub data Bed { room: Size, name: Text, is_low: Bool, is_closed: Bool = false }

// `beds` has all of the building's. A bed that's fixed for a girl is still open.
pub fn Room.open_beds(self, beds: [Bed]) -> List<Size> {
  @beds.filter(bed => not beds[bed].is_closed)
}

// The check of a plan goes by each bed's `room`, and the search and the bed lists by each room's
// `beds`. So a room has to list the beds that are in it, once each, and no others.
pub spec fn rooms_list_their_beds(rooms: [Room], beds: [Bed]) -> Bool {
  (every number, bed in beds { bed.room < rooms.size and rooms[bed.room].beds.has(number) })
    and every number, room in rooms {
      every at, bed in room.beds {
        bed < beds.size
          and beds[bed].room == number
          and every earlier in 0..at { room.beds[earlier] < bed }
      }
    }
}

pub type Building { pub readonly rooms: List<Room> = [], pub readonly beds: List<Bed> = [] }
  claim rooms_list_their_beds(@rooms, @beds)

pub fn Building.new() -> Building { Building {} }

pub fn Building.add_room(edit self, name: Str, is_ground: Bool) {
  @rooms.push(Room { name, is_ground, beds: [] })
}

pub fn Building.add_bed(edit self, take bed: Bed) {
  require bed.room < @rooms.size

  @rooms[bed.room].beds.push(@beds.size)
  @beds.push(bed)
}

// A senior is a returning girl who is willing to look after newcomers.
pub type Role = newcomer | returning | senior

pub data Needs { low_bunk: Bool = false, ground_floor: Bool = false }

// Where the matron has said that a girl is to sleep. With no bed, any in the room will do.
pub data Fix { room: Size, bed: Size? }

pub data Pupil {
  name: Text,
  year: Size,
  role: Role,
  study: study.Hours,
  needs: Needs,
  wishes: List<Size>,  // The girls that she'd like to share with, her first choice first.
  home_room: Size?,    // Where she sleeps now, if she's settled.
  home_bed: Size?,
  fix: Fix? = none,
}

pub fn Pupil.can_look_after(self, newcomer: Pupil) -> Bool {
  @role is :senior and @year > newcomer.year
}

pub type Hostel {
  pub readonly rooms: List<Room>,
  pub readonly beds: List<Bed>,
  pub readonly pupils: List<Pupil>,
}
  where every pupil in pupils {
    every friend in pupil.wishes { friend < pupils.size }
  }
  claim rooms_list_their_beds(@rooms, @beds)

pub fn Hostel.new(building: Building, take pupils: List<Pupil>) -> Hostel {
  Hostel { rooms: building.rooms, beds: building.beds, pupils }
}

// Returns the girl whom the matron has fixed in this bed. The pupils' sheet refuses a second one.
pub fn Hostel.fixed_in(self, bed: Size) -> read Pupil? {
  @pupils.first_where(pupil => pupil.fix?.bed == bed)
}

// Whether it's up to the planner who has this bed, since it's neither closed nor fixed for a girl.
pub fn Hostel.can_give_out(self, bed: Size) -> Bool {
  not @beds[bed].is_closed and @fixed_in(bed) is none
}
