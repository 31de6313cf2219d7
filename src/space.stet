// Whether some beds are enough for some girls, going by their needs alone.
import ./hostel { Needs }

// The kinds of bed that can run out.
pub table Kind  | beds: Str {
  low_on_ground | "a low bunk on the ground floor"
  low           | "a low bunk"
  ground        | "a bed on the ground floor"
  low_or_ground | "a low bunk or the ground floor"
  any_bed       | "a bed"
}

// Counts beds by what they offer, or girls by what they need. `low` and `ground` include `both`.
pub data Tally { all: Int = 0, low: Int = 0, ground: Int = 0, both: Int = 0 }

pub data Shortage { kind: Kind, girls: Int, beds: Int }

// Whether only a bed of this kind will do for her.
pub spec fn needs_kind(needs: Needs, kind: Kind) -> Bool {
  match kind {
    :low_on_ground => needs.low_bunk and needs.ground_floor
    :low => needs.low_bunk
    :ground => needs.ground_floor
    :low_or_ground => needs.low_bunk or needs.ground_floor
    :any_bed => true
  }
}

// How many of some beds on one floor are of this kind.
pub spec fn beds_of_kind(all: Int, low: Int, is_ground: Bool, kind: Kind) -> Int {
  match kind {
    :low_on_ground => if is_ground { low } else { 0 }
    :low => low
    :ground => if is_ground { all } else { 0 }
    :low_or_ground => if is_ground { all } else { low }
    :any_bed => all
  }
}

pub spec fn Tally.total(self, kind: Kind) -> Int {
  match kind {
    :low_on_ground => @both
    :low => @low
    :ground => @ground
    :low_or_ground => @low + @ground - @both
    :any_bed => @all
  }
}

pub fn Tally.add_beds(edit self, all: Int, low: Int, is_ground: Bool) {
  claim every kind: Kind {
    @total(kind) == (old self).total(kind) + beds_of_kind(all, low, is_ground, kind)
  }

  @all += all
  @low += low
  if is_ground {
    @ground += all
    @both += low
  }
}

pub fn Tally.add_girls(edit self, count: Int, needs: Needs) {
  claim every kind: Kind {
    @total(kind) == (old self).total(kind) + if needs_kind(needs, kind) { count } else { 0 }
  }

  @add_beds(count, if needs.low_bunk { count } else { 0 }, needs.ground_floor)
}

fn Tally.of(self, kind: Kind) -> Int {
  match kind {
    :low_on_ground => @both
    :low => @low
    :ground => @ground
    :low_or_ground => @low + @ground - @both
    :any_bed => @all
  }
}

// By Hall's marriage theorem, every girl can have a bed that suits her unless one kind runs out.
pub fn shortage(girls: Tally, beds: Tally) -> Shortage? {
  claim if result is none {
    every kind: Kind { girls.total(kind) <= beds.total(kind) }
  }

  claim if result is some(short) {
    short.girls == girls.total(short.kind)
      and short.beds == beds.total(short.kind)
      and short.girls > short.beds
  }

  for kind in Kind.all {
    if girls.of(kind) > beds.of(kind) {
      return Shortage { kind, girls: girls.of(kind), beds: beds.of(kind) }
    }
  }

  none
}
