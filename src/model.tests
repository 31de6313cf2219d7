// A slow, obvious way to find every plan for a small hostel. It's written from the spec, and shares
// only the table of points with the planner.
import ./apart { Requests }
import ./hostel { Building, Hostel, Pupil }
import ./points { Cost, Flaws }
import ./samples { hostel_of, requests_of }

pub data Case { hostel: Hostel, requests: Requests }

// The rooms, the pupils' rows and the requests' rows are written as samples.tests says.
pub fn Case.new(rooms: Str, pupils: [Text], requests: [Text] = []) -> Case {
  hostel = hostel_of(rooms, pupils)
  Case { requests: requests_of(hostel, requests), hostel }
}

// Whether these beds suit the first girls, as many as there are beds.
pub fn Case.allows(self, beds: [Size]) -> Bool {
  for girl, number in beds {
    bed = @hostel.beds[number]
    needs = @hostel.pupils[girl].needs
    if bed.is_closed { return false }
    if @hostel.pupils[girl].fix is some(fix) {
      if fix.room != bed.room or (fix.bed else number) != number { return false }
    }

    if needs.low_bunk and not bed.is_low { return false }
    if needs.ground_floor and not @hostel.rooms[bed.room].is_ground { return false }
    for other, hers in beds {
      if other != girl and hers == number { return false }
      if @hostel.beds[hers].room == bed.room and @requests.pairs.has((girl, other)) { return false }
    }
  }

  true
}

// Returns one list of beds for each way in which the girls could share the rooms.
pub fn Case.every_plan(self) -> List<List<Size>> {
  var by_rooms = Map<List<Size>, List<Size>>(), beds = List<Size>()
  @add_plans(edit beds, edit by_rooms)
  by_rooms.values()
}

fn Case.add_plans(self, edit beds: List<Size>, edit by_rooms: Map<List<Size>, List<Size>>) {
  if not @allows(beds) { return }
  if beds.size == @hostel.pupils.size {
    by_rooms[beds.map(bed => @hostel.beds[bed].room)] = beds
    return
  }

  // Of a room's free beds, one low and one high are enough to try, besides any that's fixed.
  var tried = Set<(Size, Bool)>()
  for number, bed in @hostel.beds {
    if beds.has(number) or bed.is_closed { continue }
    if not @is_fixed(number) and not tried.add((bed.room, bed.is_low)) { continue }
    beds.push(number)
    @add_plans(edit beds, edit by_rooms)
    _ = beds.pop()
  }
}

pub fn Case.ranks_above_roommates(self, rooms: [Size], girl: Size, friend: Size) -> Bool {
  wishes = @hostel.pupils[girl].wishes
  rank = wishes.find(friend) else return false
  wishes[..rank + 1].all(wish => rooms[wish] != rooms[girl])
}

// Returns the same rooms and beds, with other girls in them.
pub fn Case.with_pupils(self, take pupils: List<Pupil>, take requests: Requests) -> Case {
  var building = Building()
  for room in @hostel.rooms { building.add_room(room.name, room.is_ground) }
  for bed in @hostel.beds { building.add_bed(bed) }
  Case { hostel: Hostel(building, pupils), requests }
}

// Whether some plan has these two in one room, once the other girls and the requests are gone.
pub fn Case.could_share(self, girl: Size, friend: Size) -> Bool {
  two = [girl, friend].map(it => Pupil { ..@hostel.pupils[it], wishes: [] })
  alone = @with_pupils(two, requests_of(@hostel, []))
  alone.every_plan().any(beds => @hostel.beds[beds[0]].room == @hostel.beds[beds[1]].room)
}

pub fn Case.is_fixed(self, bed: Size) -> Bool { @hostel.pupils.any(pupil => pupil.fix?.bed == bed) }

pub fn Case.rooms(self, beds: [Size]) -> List<Size> { beds.map(bed => @hostel.beds[bed].room) }

pub fn Case.moves(self, beds: [Size]) -> Int {
  var count = 0
  for girl, room in @rooms(beds) {
    if @hostel.pupils[girl].home_room is some(home) and home != room { count += 1 }
  }

  count
}

pub fn Case.without_senior(self, beds: [Size]) -> Int {
  rooms = @rooms(beds)
  var count = 0
  for girl, pupil in @hostel.pupils {
    var has_senior = false
    for other, older in @hostel.pupils {
      if rooms[other] == rooms[girl] and older.role is :senior and older.year > pupil.year {
        has_senior = true
      }
    }

    if pupil.role is :newcomer and not has_senior { count += 1 }
  }

  count
}

// Adds up a plan's cost from nothing.
pub fn Case.cost(self, beds: [Size], allowed_moves: Int) -> Cost {
  rooms = @rooms(beds)
  pupils = @hostel.pupils
  var cost = @moves(beds) * points.room_change

  // For each girl, the wishes that she ranks above all of her roommates.
  var missed = List<List<Size>>()
  for girl, pupil in pupils {
    first_met = pupil.wishes.find_where(friend => rooms[friend] == rooms[girl])
    missed.push(copy pupil.wishes[..first_met else pupil.wishes.size])
    if first_met is none and not pupil.wishes.is_empty() { cost += points.no_wish_met }
  }

  for girl, pupil in pupils {
    for rank, friend in pupil.wishes {
      if rooms[friend] == rooms[girl] { cost -= points.wish(rank, pupils[friend].wishes.has(girl)) }
      is_apart = @requests.pairs.has((girl, friend)) or @requests.pairs.has((friend, girl))
      if girl < friend and missed[girl].has(friend) and missed[friend].has(girl) and not is_apart {
        cost += points.pair_rather_together
      }
    }
  }

  for number, room in @hostel.rooms {
    inside = List
      .filled_by(pupils.size, girl => girl)
      .filter(girl => rooms[girl] == number)
      .map(girl => pupils[girl])
    friction = inside.sum(one => inside.sum(other => points.friction(one, other)))
    newcomers = inside.count(pupil => pupil.role is :newcomer)
    open = room.beds.filter(bed => not @hostel.beds[bed].is_closed)
    low = open.filter(bed => @hostel.beds[bed].is_low and not @is_fixed(bed))
    low_wanted = inside.count(
      pupil => pupil.fix?.bed is none
        and (pupil.needs.low_bunk or low.any(bed => pupil.home_bed == bed))
    )
    cost += friction / max(1, open.size - 1)
    cost += max(0, newcomers - (inside.size - newcomers)) * points.newcomer_outnumbering_older_girls
    cost += max(0, low_wanted - low.size) * points.low_bunk_given_up
    if inside.size == 1 and open.size > 1 { cost += points.alone_in_shared_room }
  }

  extra_moves = max(0, @moves(beds) - allowed_moves)
  Cost { flaws: Flaws { without_senior: @without_senior(beds), extra_moves }, points: cost }
}
