// Whatever valid changes are made, with any options, each succeeds and leaves rankings that verify.
// A fault in a tree's shape can be hidden by the next split, so these verify after every change.

import rankings { Rankings }
import ../drive { Drive }
import ../simulated_disk { SimulatedDisk }
import ./helpers/clerk { Clerk, any_options }
import ./helpers/model { Model }

test "rankings that fill and empty verify after every change" (seed: Int)
    with Drive = SimulatedDisk.new() {
  set_time_limit(120s)
  var clerk = Clerk.new(seed, Model {})
  var office = Rankings.open(any_options(edit clerk.rng))
  for _ in 0..2 {
    if clerk.rng.chance(0.3) { clerk.load(edit office, clerk.rng.below(100)) }
    for size in [clerk.rng.below(300), clerk.rng.below(200), 0] {
      clerk.bring_to(edit office, size)
      office = Rankings.open(any_options(edit clerk.rng))
      office.verify()
    }
  }
}
