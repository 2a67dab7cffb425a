// The one list of the kinds of random trial. A kind that's added here is also tried as a poem, in
// mixed case, under limits on compiling, with meters given up or left out, and with dead ends.

import random { Rng }

import ./agreement
import ./gaps
import ./loops
import ./trials { Trial }
import ./verse
import ./wide

pub fn trials_of_each_kind(edit rng: Rng) -> List<Trial> {
  var trials = List<Trial>()
  trials.push(agreement.random_trial(edit rng))
  trials.push(verse.random_trial(edit rng))
  trials.push(loops.random_trial(edit rng))
  trials.push(gaps.random_trial(edit rng))

  // These take far longer than the others.
  if rng.below(3) == 0 { trials.push(wide.random_trial(edit rng)) }
  trials
}
