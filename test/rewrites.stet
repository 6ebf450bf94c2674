// However often a disk's bytes are rewritten or cut off between syncs, a power cut adds memory in
// proportion to the disk.

import random
import unix
import ../drive { Area, Drive }
import ../simulated_disk { SimulatedDisk }

const area_size = 2 << 20
const disk_size = 3 * area_size

data TooMuchMemory { seed: Int, bytes_added: Int }

fn peak_memory() -> Int {
  :ok(_, _, peak) = Process.resource_usage() else panic("the peak memory can be read")
  peak
}

// Writes of every size overlap at any offsets, and areas shrink and grow again.
fn rewrite(edit rng: random.Rng) {
  noise = rng.bytes(area_size)
  for _ in 0..3000 {
    (area, size) = (Area.all[rng.below(3)], rng.below(area_size >> rng.below(12)))
    offset = rng.below(area_size - size)
    if rng.chance(0.1) {
      Drive.truncate(area, offset)
    } else {
      Drive.write(area, offset, noise[..size])
    }
  }
}

fn main() {
  var disk = SimulatedDisk.new()
  for seed in 0..6 {
    var rng = random.new(seed)
    with Drive = edit disk { rewrite(edit rng) }
    before = peak_memory()
    disk.cut_power(seed)
    bytes_added = peak_memory() - before
    if bytes_added > 4 * disk_size { fail TooMuchMemory { seed, bytes_added } }
  }
}
