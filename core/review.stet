// Adjusts the table now and then to how it's being used. This changes no answer.

import ../messages { center_id, reference_id }
import ../predlocks { Locks }

// One request in this many reviews the table. It's prime, so that if threads take regular turns,
// they all get to.
pub const period = 1009

pub fn run(is_setup_shared: Bool) {
  if is_setup_shared { Locks.give_own_setup(reference_id) }

  // A request that has records in many stripes has to search each of them. If those are common,
  // it's quicker to keep every new request in the center.
  uses_stripes = Locks.take_wide_count(center_id) < period / 8
  if uses_stripes != Locks.uses_stripes(reference_id) {
    Locks.set_uses_stripes(reference_id, uses_stripes)
  }
}
