// A layout and its cost. The cost is kept up to date as girls come and go, so that trying a change
// takes about as long in a large hostel as in a small one.
import ./hostel { Hostel, Pupil }
import ./layout { Layout }
import ./points { Cost, Flaws }

// Joins a girl to another if either wished for the other. Someone who isn't on a girl's list ranks
// just past its end.
pub data Link { other: Size, worth: Int, is_mutual: Bool, rank: Size, their_rank: Size }

pub type Draft {
  pub readonly layout: Layout,
  pub readonly links: List<List<Link>>,
  low_bunk_in: List<Size?>,  // For each girl, the room where she has a low bunk that she may keep.
  allowed_moves: Size,
  moves: Int = 0,
  best_rank: List<Size>,  // For each girl, the rank of the roommate whom she likes best.
  friction: List<Int>,    // For each room, the total between each two of its girls.
  room_cost: List<Int>,
  running_cost: Int = 0,      // All of the points but those for the moves.
  without_senior: List<Int>,  // For each room, how many of its newcomers have no senior.
  total_without_senior: Int = 0,
}

pub fn Draft.new(take layout: Layout, allowed_moves: Size) -> Draft {
  rooms = copy layout.room_of
  for girl, room in rooms {
    if room is not none { layout.leave(girl) }
  }

  var draft = Draft {
    links: links_in(layout),
    low_bunk_in: layout.hostel.pupils.map(pupil => room_of_low_bunk(layout.hostel, pupil)),
    allowed_moves,
    best_rank: layout.hostel.pupils.map(pupil => pupil.wishes.size),
    friction: List.filled(layout.shapes.size, 0),
    room_cost: List.filled(layout.shapes.size, 0),
    without_senior: List.filled(layout.shapes.size, 0),
    layout,
  }

  // Nobody has a roommate yet, so every mutual wish is a pair who would rather be together.
  for girl in 0..rooms.size {
    if draft.best_rank[girl] > 0 { draft.running_cost += points.no_wish_met }
    pairs = draft.links[girl].count(link => girl < link.other and link.is_mutual)
    draft.running_cost += pairs * points.pair_rather_together
  }

  for girl, place in rooms {
    if place is some(room) { draft.enter(girl, room) }
  }

  draft
}

// A wish between girls who are kept apart can't be met, so it has no link.
fn links_in(layout: Layout) -> List<List<Link>> {
  pupils = layout.hostel.pupils
  var links = List.filled(pupils.size, List<Link>())
  for girl, pupil in pupils {
    for rank, other in pupil.wishes {
      if layout.kept_from[girl].has(other) { continue }
      if pupils[other].wishes.find(girl) is some(their_rank) {
        worth = points.wish(rank, true) + points.wish(their_rank, true)
        links[girl].push(Link { other, worth, is_mutual: true, rank, their_rank })
      } else {
        worth = points.wish(rank, false)
        unlisted = pupils[other].wishes.size
        links[girl].push(Link { other, worth, is_mutual: false, rank, their_rank: unlisted })
        links[other].push(Link {
          other: girl,
          worth,
          is_mutual: false,
          rank: unlisted,
          their_rank: rank,
        })
      }
    }
  }

  links
}

// If the matron has settled who gets her bed, or which bed she gets, no roommate can change that.
fn room_of_low_bunk(hostel: Hostel, pupil: Pupil) -> Size? {
  number = try pupil.home_bed
  bed = hostel.beds[number]
  if bed.is_low and pupil.fix?.bed is none and hostel.can_give_out(number) {
    bed.room
  } else {
    none
  }
}

pub fn Draft.cost(self) -> Cost {
  Cost {
    flaws: Flaws {
      without_senior: @total_without_senior,
      extra_moves: max(0, @moves - @allowed_moves),
    },
    points: @running_cost + @moves * points.room_change,
  }
}

pub fn Draft.enter(edit self, girl: Size, room: Size) {
  @layout.enter(girl, room)
  @account_for(girl, room, 1)
}

pub fn Draft.leave(edit self, girl: Size) {
  room = @layout.room(girl)
  @layout.leave(girl)
  @account_for(girl, room, -1)
}

// Every girl has to have a room already.
pub fn Draft.rearrange(edit self, room_of: [Size]) {
  for girl in 0..room_of.size { @leave(girl) }
  for girl, room in room_of { @enter(girl, room) }
}

// `sign` is 1 if she has just entered the room, and -1 if she has just left it.
fn Draft.account_for(edit self, girl: Size, room: Size, sign: Int) {
  if @layout.hostel.pupils[girl].home_room is some(home) and home != room { @moves += sign }

  for at in 0..@links[girl].size {
    link = @links[girl][at]
    if @layout.room_of[link.other] == room {
      @running_cost -= sign * link.worth
      @update_best_rank(link.other)
    }
  }

  @update_best_rank(girl)

  pupils = @layout.hostel.pupils
  @friction[room] += sign
    * @layout.members[room].sum(other => points.friction(pupils[girl], pupils[other]))
  cost = @cost_of_room(room)
  @running_cost += cost - @room_cost[room]
  @room_cost[room] = cost

  without_senior = @count_without_senior(room)
  @total_without_senior += without_senior - @without_senior[room]
  @without_senior[room] = without_senior
}

fn Draft.update_best_rank(edit self, girl: Size) {
  room = @layout.room_of[girl]
  wishes = @layout.hostel.pupils[girl].wishes
  best = wishes.find_where(friend => room is not none and @layout.room_of[friend] == room)
    else wishes.size
  if best == @best_rank[girl] { return }
  @running_cost -= @longing(girl)
  @best_rank[girl] = best
  @running_cost += @longing(girl)
}

// The part of the cost that depends on her best roommate.
fn Draft.longing(self, girl: Size) -> Int {
  wish_count = @layout.hostel.pupils[girl].wishes.size
  has_none = wish_count > 0 and @best_rank[girl] == wish_count
  @pairs_cost(girl) + if has_none { points.no_wish_met } else { 0 }
}

fn Draft.pairs_cost(self, girl: Size) -> Int {
  points.pair_rather_together * @links[girl].count(
    link => link.rank < @best_rank[girl] and link.their_rank < @best_rank[link.other]
  )
}

fn Draft.cost_of_room(self, room: Size) -> Int {
  members = @layout.members[room]
  shape = @layout.shapes[room]
  var newcomers = 0, low_wanted = 0
  for girl in members {
    pupil = @layout.hostel.pupils[girl]
    if pupil.role is :newcomer { newcomers += 1 }
    if @low_bunk_in[girl] == room or pupil.needs.low_bunk { low_wanted += 1 }
  }

  // Each girl pays her average friction, or in a large dormitory it would outweigh her wishes.
  2 * @friction[room] / max(1, shape.beds - 1)
    + max(0, 2 * newcomers - members.size) * points.newcomer_outnumbering_older_girls
    + max(0, low_wanted - shape.low_beds) * points.low_bunk_given_up
    + if members.size == 1 and shape.beds > 1 { points.alone_in_shared_room } else { 0 }
}

fn Draft.count_without_senior(self, room: Size) -> Int {
  pupils = @layout.hostel.pupils
  members = @layout.members[room]
  var senior_year = 0
  for girl in members {
    if pupils[girl].role is :senior { senior_year = max(senior_year, pupils[girl].year) }
  }

  members.count(girl => pupils[girl].role is :newcomer and pupils[girl].year >= senior_year)
}
