// In a large dormitory, a better plan may be more steps away than annealing ever goes. So the
// annealed draft is compared with a rival, which fewest.stet finds without regard to wishes.
import random { Rng }
import ./annealing
import ./draft { Draft }
import ./fewest

// Replaces the draft with its rival, if that's better once it has had a brief chance to meet
// wishes. `rounds` is how many the draft was annealed for.
pub fn challenge(edit draft: Draft, edit rng: Rng, rounds: Int) {
  if draft.layout.room_of.is_empty() { return }
  rooms = fewest.moves(draft.layout, flow_limit(draft, rounds)) else return
  var rival = copy draft
  rival.rearrange(rooms)
  annealing.polish(edit rival, edit rng, rounds / 10)
  if rival.cost() < draft.cost() {
    draft = rival
    annealing.polish(edit draft, edit rng, rounds)
  }
}

// How many flows take a small part of the time that the annealing did. The more rooms there are,
// the slower a flow is, and the smaller they are, the quicker the annealing.
fn flow_limit(draft: Draft, rounds: Int) -> Int {
  rounds * draft.layout.room_of.size / draft.layout.shapes.size.pow(2) / 2
}
