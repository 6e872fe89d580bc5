// One of the values that a job calls for.

import ./goal { Goal }

// A recipe meets it if it has at most `max_parts` parts, and its distance is at most `tolerance`.
pub data Need<T: Owned, D: Owned> {
  goal: Goal<T, D>,
  max_parts: Size,
  tolerance: D,
  // How many to build, all from one recipe. The limit and the tolerance are for a single copy.
  copies: Size = 1,
}
