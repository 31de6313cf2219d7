// Lowers a draft's cost by simulated annealing: it tries random changes, and at first also accepts
// some that are worse, so as not to get stuck. The seed is fixed, so the same sheets always give
// the same lists.
import random { Rng }
import ./draft { Draft }
import ./points
import ./swaps

pub const usual_rounds = 5000

// A temperature is about how many points worse a change may be and still be accepted.
const warm = 60.0
const cold = 2.0

// In each round, it tries as many changes as there are girls.
pub fn improve(edit draft: Draft, rounds: Int) {
  if draft.layout.room_of.is_empty() { return }
  var rng = random.new(1)
  anneal(edit draft, edit rng, warm, rounds)

  // Freeing a senior, or undoing a move, may take steps that each cost too much to try while warm.
  if has_serious_flaw(draft) {
    anneal(edit draft, edit rng, F64(points.newcomer_without_senior), rounds)
  }
}

fn has_serious_flaw(draft: Draft) -> Bool {
  for room in 0..draft.layout.shapes.size {
    if draft.without_senior(room) > 0 { return true }
  }

  draft.moves > draft.allowed_moves
}

// Cools from `start`, and ends with the best draft that it saw, which may be the one it was given.
fn anneal(edit draft: Draft, edit rng: Rng, start: F64, rounds: Int) {
  var best = copy draft.layout.room_of, lowest = draft.cost()
  for round in 0..rounds {
    temperature = start * (cold / start).pow(F64(round) / F64(rounds))
    for _ in 0..best.size {
      moves = swaps.propose(draft, edit rng)
      if moves.is_empty() { continue }
      tolerance =
        (-temperature * (1.0 - rng.float()).ln()).to_int() else panic("the logarithm is finite")
      _ = swaps.attempt(edit draft, moves, tolerance)
    }

    if draft.cost() < lowest {
      best = draft.layout.room_of
      lowest = draft.cost()
    }
  }

  for girl in 0..best.size { draft.leave(girl) }
  for girl, room in best { draft.enter(girl, room else panic("every girl had a room")) }
}
