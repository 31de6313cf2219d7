// Lowers a draft's cost by simulated annealing: it tries random changes, and at first also accepts
// some that are worse, so as not to get stuck.
import random { Rng }
import ./draft { Draft }
import ./points { Cost, Flaws }
import ./swaps

// In each round, it tries as many changes as there are girls.
pub const usual_rounds = 5000

// Each pass cools from one temperature to another. A temperature is about how much worse a change
// may be and still be accepted.
table Pass  | start: F64 | end: F64 {
  polish    | 60.0       | 2.0
  shake     | 100_000.0  | 2.0
  send_home | 500.0      | 100.0
}

// Polishing never adds a flaw. The other passes put a price on flaws, so that they can go through
// them on the way to a better draft.
fn Pass.accepts(self, before: Cost, after: Cost, tolerance: Int) -> Bool {
  without_senior = after.flaws.without_senior - before.flaws.without_senior
  extra_moves = after.flaws.extra_moves - before.flaws.extra_moves
  match self {
    :polish => after <= Cost { ..before, points: before.points + tolerance }
    :shake =>
      100_000 * without_senior + 5000 * extra_moves + after.points - before.points <= tolerance

    // A girl may go home at a newcomer's expense. With no wishes to hold them, the girls who are
    // free to move then wander until that newcomer has a senior again.
    :send_home => 1000 * without_senior + 2000 * extra_moves <= tolerance
  }
}

pub fn improve(edit draft: Draft, edit rng: Rng, rounds: Int) {
  if draft.layout.room_of.is_empty() { return }
  polish(edit draft, edit rng, rounds)

  // Freeing a senior, or undoing a move, may take steps that each add a flaw.
  flaws = draft.cost().flaws
  if flaws != Flaws {} { anneal(edit draft, edit rng, :shake, rounds) }
  if draft.cost().flaws.extra_moves > 0 { anneal(edit draft, edit rng, :send_home, rounds) }
  if draft.cost().flaws < flaws { polish(edit draft, edit rng, rounds) }
}

pub fn polish(edit draft: Draft, edit rng: Rng, rounds: Int) {
  anneal(edit draft, edit rng, :polish, rounds)
}

// Ends with the best draft that it saw, which may be the one it was given.
fn anneal(edit draft: Draft, edit rng: Rng, pass: Pass, rounds: Int) {
  var best = copy draft.layout.room_of, lowest = draft.cost()
  for round in 0..rounds {
    temperature = pass.start * (pass.end / pass.start).pow(F64(round) / F64(rounds))
    for _ in 0..best.size {
      moves = swaps.propose(draft, edit rng)
      if moves.is_empty() { continue }
      tolerance =
        (-temperature * (1.0 - rng.float()).ln()).to_int() else panic("the logarithm is finite")
      before = draft.cost()
      _ = swaps.attempt(edit draft, moves, after => pass.accepts(before, after, tolerance))
    }

    if draft.cost() < lowest {
      best = draft.layout.room_of
      lowest = draft.cost()
    }
  }

  draft.rearrange(best.map(room => room else panic("every girl had a room")))
}
