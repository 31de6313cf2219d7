// Whether some beds are enough for some girls, going by their needs alone.
import ./hostel { Needs }

// The kinds of bed that can run out.
pub table Kind  | beds: Str {
  low_on_ground | "a low bunk on the ground floor"
  low           | "a low bunk"
  ground        | "a bed on the ground floor"
  low_or_ground | "a low bunk or the ground floor"
  any_bed       | "a bed"
}

// Counts beds by what they offer, or girls by what they need. `low` and `ground` include `both`.
pub data Tally { all: Int = 0, low: Int = 0, ground: Int = 0, both: Int = 0 }

pub data Shortage { kind: Kind, girls: Int, beds: Int }

pub fn Tally.add_beds(edit self, all: Int, low: Int, is_ground: Bool) {
  @all += all
  @low += low
  if is_ground {
    @ground += all
    @both += low
  }
}

pub fn Tally.add_girls(edit self, count: Int, needs: Needs) {
  @add_beds(count, if needs.low_bunk { count } else { 0 }, needs.ground_floor)
}

fn Tally.of(self, kind: Kind) -> Int {
  match kind {
    :low_on_ground => @both
    :low => @low
    :ground => @ground
    :low_or_ground => @low + @ground - @both
    :any_bed => @all
  }
}

// By Hall's marriage theorem, every girl can have a bed that suits her unless one kind runs out.
pub fn shortage(girls: Tally, beds: Tally) -> Shortage? {
  for kind in Kind.all {
    if girls.of(kind) > beds.of(kind) {
      return Shortage { kind, girls: girls.of(kind), beds: beds.of(kind) }
    }
  }

  none
}
