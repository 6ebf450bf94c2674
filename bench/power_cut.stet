// Interrupts a batch that has rewritten its pages millions of times. It then cuts the power, or
// with the argument `resume` resumes the disk, and prints the run's peak memory in bytes.

import rankings { Change, Options, Rankings }
import unix
import ../drive { Drive, DriveFailed }
import ../simulated_disk { SimulatedDisk }

data BatchWasKept {}

fn main() {
  options = Options { cache_pages: 2 }
  batch = List.filled_by(400_000, index => {
    n = index + 1
    Change.add_to_course(n, n * 7_919 % 401, n % 200 + 1)
  })

  var disk = SimulatedDisk.new()
  var office = with Drive = edit disk { Rankings.open(options) }
  disk.stop_after(4_000_000)
  with Drive = edit disk {
    office.apply(batch) catch DriveFailed(_) {}
  }

  if Env.args() is ["resume"] { disk.resume() } else { disk.cut_power(1) }
  with Drive = edit disk {
    office = Rankings.open(options)
    office.verify()
    if office.size() > 0 { fail BatchWasKept {} }
  }

  :ok(_, _, peak) = Process.resource_usage() else panic("the peak memory can be read")
  Console.print("{peak}")
}
