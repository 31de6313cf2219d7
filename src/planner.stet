// Works out a plan. `make_plan` runs these stages in order:
//
// 1. The fixed girls get their rooms, and the beds that are left have to be enough for the rest.
// 2. A first draft gives everyone else a room that keeps the rules (separate.stet and pairs.stet).
// 3. Annealing lowers that draft's cost (annealing.stet and swaps.stet).
// 4. A rival draft with fewer moves replaces it if that costs less (rival.stet and fewest.stet).
// 5. Each room's beds are given out (bunks.stet).
// 6. The whole plan is checked against the rules (plan.stet).
//
// points.stet says what a draft costs. No stage after the second makes that higher.
import random
import ./annealing
import ./apart { Requests }
import ./bunks
import ./draft { Draft }
import ./hostel { Hostel }
import ./layout { Layout, fixed_rooms }
import ./pairs
import ./plan { Plan }
import ./rival
import ./separate
import ./space { Shortage, Tally }

// `too_few_left` counts the girls who aren't fixed, and the beds that the others leave for them.
pub type NoPlan = too_few_beds(Shortage) | too_few_left(Shortage) | cannot_keep_apart | gave_up

NoPlan is Shown {
  fn text(self) -> Text {
    match self {
      :too_few_beds(short) => "{short.girls.with_noun("girl needs", "girls need")} {short.kind.beds}, but the hostel has {short.beds.with_noun("such bed", "such beds")}"
      :too_few_left(short) => "{short.girls.with_noun("girl who isn't fixed needs", "girls who aren't fixed need")} {short.kind.beds}, but the hostel has {short.beds.with_noun("such bed", "such beds")} left"
      :cannot_keep_apart => "these beds can't meet every need and every request to be kept apart"
      :gave_up =>
        "no way was found to honor every request to be kept apart, though there may be one"
    }
  }
}

// One in ten of the settled girls, but enough for two of them to swap.
pub fn usual_moves(hostel: Hostel) -> Size {
  max(2, hostel.pupils.count(pupil => pupil.home_room is not none) / 10)
}

// More than `allowed_moves` settled girls change rooms only to keep a rule, or for a senior.
pub fn make_plan(
  hostel: Hostel,
  requests: Requests,
  allowed_moves: Size,
  rounds: Int = annealing.usual_rounds,
) -> Plan {
  claim if succeeds {
    result.hostel == hostel and plan.keeps_the_rules(hostel, requests, result.beds)
  }

  // The matron is never told that no plan exists when one does.
  claim if fails and not fails NoPlan.gave_up {
    every beds: List<Size> { not plan.keeps_the_rules(hostel, requests, beds) }
  }

  claim if requests.pairs.is_empty() { never fails NoPlan.gave_up }

  var layout = Layout(hostel, requests)
  place_fixed_girls(edit layout)
  check_beds_are_enough(layout)
  var draft = first_draft(layout, allowed_moves)
  var rng = random.new(1)  // The same sheets always have to give the same lists.
  annealing.improve(edit draft, edit rng, rounds)
  rival.challenge(edit draft, edit rng, rounds)
  beds = bunks.give_out(draft.layout)
  plan.approve(hostel, requests, beds) else panic("every stage keeps the rules, so this is a bug")
}

// No later stage moves them. Fixes that clash with each other, or with a request, were refused as
// the sheets were read.
fn place_fixed_girls(edit layout: Layout) {
  proved require every place in layout.room_of { place is none }
  claim layout.room_of == fixed_rooms(layout.hostel)

  for girl in 0..layout.room_of.size {
    if layout.hostel.pupils[girl].fix is some(fix) { layout.enter(girl, fix.room) }
  }
}

fn check_beds_are_enough(layout: Layout) {
  left = layout.shortage() else return
  if shortage_without_fixes(layout.hostel) is some(shortage) { fail NoPlan.too_few_beds(shortage) }
  fail NoPlan.too_few_left(left)
}

// Unlike a layout, this counts every girl and every open bed, fixed or not.
fn shortage_without_fixes(hostel: Hostel) -> Shortage? {
  var girls = Tally {}, beds = Tally {}
  for pupil in hostel.pupils { girls.add_girls(1, pupil.needs) }
  for room in hostel.rooms {
    open = room.open_beds(hostel.beds)
    beds.add_beds(open.size, open.count(bed => hostel.beds[bed].is_low), room.is_ground)
  }

  space.shortage(girls, beds)
}

// The girls who are named in a request usually go first, since they're the hardest to place. But
// one late girl goes last if she can, or she might take a settled girl's place for nothing.
fn first_draft(take layout: Layout, allowed_moves: Size) -> Draft {
  if only_late_girl(layout) is some(late)
      and draft_with_nobody_moved(layout, late, allowed_moves) is some(draft) {
    return draft
  }

  draft_with_requests_first(layout, allowed_moves)
}

// If just one girl is neither settled nor fixed, returns her.
fn only_late_girl(layout: Layout) -> Size? {
  girls: List<Size> = List.filled_by(layout.room_of.size, girl => girl)
  [late] = girls.filter(
    girl => layout.room_of[girl] is none and layout.hostel.pupils[girl].home_room is none
  ) else return none
  late
}

// Leaves every settled girl at home, and gives the late one the best room that's left. Returns none
// if that can't be done.
fn draft_with_nobody_moved(take layout: Layout, late: Size, allowed_moves: Size) -> Draft? {
  keep_settled_girls(edit layout)
  if layout.room_of.count(room => room is none) > 1 { return none }
  var draft = Draft(layout, allowed_moves)
  if pairs.place(edit draft, [late]) { draft } else { none }
}

fn draft_with_requests_first(take layout: Layout, allowed_moves: Size) -> Draft {
  match separate.place(edit layout, separate.usual_dead_end_limit) {
    :found => {}
    :impossible => fail NoPlan.cannot_keep_apart
    :gave_up => fail NoPlan.gave_up
  }

  keep_settled_girls(edit layout)
  var draft = Draft(layout, allowed_moves)
  pairs.combine_into_rooms(edit draft)
  draft
}

fn keep_settled_girls(edit layout: Layout) {
  for girl in 0..layout.room_of.size {
    home = layout.hostel.pupils[girl].home_room else continue
    if layout.room_of[girl] is none and layout.can_spare(girl, home) { layout.enter(girl, home) }
  }
}
