// What makes one plan better than another. The planner looks for the plan that costs least. Fixes,
// closed beds, needs and requests have no price, since they're never traded.
import ./hostel { Pupil }

// These are compared a field at a time. So no number of points makes up for a move beyond the
// allowance, and no number of those for a newcomer without a senior.
pub data Flaws { without_senior: Int = 0, extra_moves: Int = 0 }
pub data Cost { flaws: Flaws, points: Int }

pub Flaws is Ordered
pub Cost is Ordered

pub const pair_rather_together = 150
pub const room_change = 80
pub const alone_in_shared_room = 40
pub const low_bunk_given_up = 30
pub const no_wish_met = 15
pub const newcomer_outnumbering_older_girls = 4

// What it's worth to a girl to share with the wish at this position in her list, counting from 0.
pub fn wish(rank: Int, is_mutual: Bool) -> Int {
  worth = 20 + 40 / (rank + 1)
  if is_mutual { worth } else { worth / 3 }
}

// What it costs each of two girls to share a room. Newcomers are meant to mix with older girls, so
// their years only count among themselves.
pub fn friction(girl: Pupil, other: Pupil) -> Int {
  are_peers = (girl.role is :newcomer) == (other.role is :newcomer)
  2 * girl.study.clash(other.study) + if are_peers and girl.year != other.year { 4 } else { 0 }
}
