// Lowers a draft's cost by simulated annealing: it tries random changes, and at first also accepts
// some that are worse, so as not to get stuck. The seed is fixed, so the same sheets always give
// the same lists.
import random { Rng }
import ./draft { Draft }
import ./points { Cost, Flaws }
import ./swaps

pub const usual_rounds = 5000

// A temperature is about how many points worse a change may be and still be accepted.
const hot = 100_000.0
const warm = 60.0
const cold = 2.0

// How a stage of the search judges a change. One that's `strict` never adds a flaw. One that's
// `loose` gives flaws a price, so that it can pass through them on its way to a better draft.
type Stage = strict | loose

fn Stage.accepts(self, before: Cost, after: Cost, tolerance: Int) -> Bool {
  match self {
    :strict => after <= Cost { ..before, points: before.points + tolerance }
    :loose => price(after) <= price(before) + tolerance
  }
}

fn price(cost: Cost) -> Int {
  100_000 * cost.flaws.without_senior + 5000 * cost.flaws.extra_moves + cost.points
}

// In each round, it tries as many changes as there are girls.
pub fn improve(edit draft: Draft, rounds: Int) {
  if draft.layout.room_of.is_empty() { return }
  var rng = random.new(1)
  anneal(edit draft, edit rng, :strict, warm, rounds)

  // Freeing a senior, or undoing a move, may take steps that each add a flaw.
  flaws = draft.cost().flaws
  if flaws == Flaws {} { return }
  anneal(edit draft, edit rng, :loose, hot, rounds)
  if draft.cost().flaws < flaws { anneal(edit draft, edit rng, :strict, warm, rounds) }
}

// Cools from `start`, and ends with the best draft that it saw, which may be the one it was given.
fn anneal(edit draft: Draft, edit rng: Rng, stage: Stage, start: F64, rounds: Int) {
  var best = copy draft.layout.room_of, lowest = draft.cost()
  for round in 0..rounds {
    temperature = start * (cold / start).pow(F64(round) / F64(rounds))
    for _ in 0..best.size {
      moves = swaps.propose(draft, edit rng)
      if moves.is_empty() { continue }
      tolerance =
        (-temperature * (1.0 - rng.float()).ln()).to_int() else panic("the logarithm is finite")
      before = draft.cost()
      _ = swaps.attempt(edit draft, moves, after => stage.accepts(before, after, tolerance))
    }

    if draft.cost() < lowest {
      best = draft.layout.room_of
      lowest = draft.cost()
    }
  }

  for girl in 0..best.size { draft.leave(girl) }
  for girl, room in best { draft.enter(girl, room else panic("every girl had a room")) }
}
