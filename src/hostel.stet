// The hostel as the matron describes it. A room or a bed is known by its position in its list.

pub data Room { name: Text, is_ground: Bool, beds: List<Size> }
pub data Bed { room: Size, name: Text, is_low: Bool }

pub data Building { rooms: List<Room>, beds: List<Bed> }
  where every bed in beds { bed.room < rooms.size }
