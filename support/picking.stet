// A random choice, for the tests, the scripts and the benchmarks.

import random { Rng }

// The archive is made with this, so drawing in another way would change what its seeds give.
pub fn pick<T: Copy>(edit rng: Rng, items: [T]) -> T { items[rng.below(items.size)] }
