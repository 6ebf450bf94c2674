import random
import ../simulated_disk { SimulatedDisk }

fn log_of(bodies: [List<u8>]) -> List<u8> {
  var disk = SimulatedDisk.new(), end = 0
  with Drive = edit disk {
    for body in bodies {
      var draft = Draft.of(body)
      end = append_record(:odd_log, end, edit draft)
    }
  }

  disk.cut_power(0)
  copy disk.contents(:odd_log)
}

data Parsed { bodies: List<List<u8>>, end: Size, torn_size: Size }

fn parsed(log: [u8]) -> Parsed {
  records = parse_records(log)
  var bodies = List<List<u8>>()
  records.for_each_body(0, body => bodies.push(body))
  Parsed { bodies, end: records.whole.size, torn_size: records.torn_size }
}

const samples: List<List<u8>> = [[1, 2, 3], [4, 5]]
const first_end = record_header_size + 3
const second_end = first_end + record_header_size + 2

test "saved records read back after a power cut" (bodies: List<List<u8>>) {
  log = log_of(bodies)
  expect parsed(log) == Parsed { bodies, end: log.size, torn_size: 0 }
}

test "a last record that's cut short is dropped" {
  size = each(first_end..second_end)
  expect parsed(log_of(samples)[..size])
    == Parsed { bodies: [samples[0]], end: first_end, torn_size: size - first_end }
}

test "a last record with a wrong byte is dropped" {
  var log = log_of(samples)
  log[each(first_end..second_end)] ^= 0x10
  expect parsed(log).bodies == [samples[0]]
}

test "a wrong byte in an earlier record is damage" {
  var log = log_of(samples)
  log[each(0..first_end)] ^= 0x10
  expect parsed(log) fails Damage.broken_log(0)
}

test "zeros, or a record from another offset, aren't records" {
  expect parsed([u8(0); 100]).bodies.is_empty()
  expect parsed(log_of(samples)[first_end..]).bodies.is_empty()
}

fn any_bodies(edit rng: random.Rng) -> List<List<u8>> {
  List.filled_by(rng.between(2, 6), _ => rng.bytes(rng.between(1, 40)))
}

// Changes at least one of these bytes, and maybe all of them.
fn spoil(edit bytes: [u8], edit rng: random.Rng) {
  (chosen, share) = (rng.below(bytes.size), [0.0, 0.1, 1.0][rng.below(3)])
  for at in 0..bytes.size {
    if at == chosen or rng.chance(share) { bytes[at] ^= u8(rng.between(1, 255)) }
  }
}

test "whatever becomes of the last record, only that one is dropped" (seed: Int) {
  var rng = random.new(seed)
  bodies = any_bodies(edit rng)
  kept = bodies[..bodies.size - 1]
  end = log_of(kept).size
  var log = log_of(bodies)
  spoil(edit log[end..], edit rng)
  if rng.chance(0.5) { log.truncate(rng.between(end, log.size)) }
  expect parsed(log) == Parsed { bodies: kept, end, torn_size: log.size - end }
}

test "an earlier record's damaged body is reported, whatever is left of the rest" (seed: Int) {
  var rng = random.new(seed)
  bodies = any_bodies(edit rng)
  damaged = rng.below(bodies.size - 1)
  (start, end) = (log_of(bodies[..damaged]).size, log_of(bodies[..damaged + 1]).size)
  var log = log_of(bodies)
  spoil(edit log[start + record_header_size..end], edit rng)
  spoil(edit log[end..], edit rng)
  if rng.chance(0.5) { log.truncate(rng.between(end + 1, log.size)) }
  expect parsed(log) fails Damage.broken_log(start)
}

test "any damage before the last record is reported, if that has kept its header" (seed: Int) {
  var rng = random.new(seed)
  bodies = any_bodies(edit rng)
  last_start = log_of(bodies[..bodies.size - 1]).size
  var log = log_of(bodies)
  spoil(edit log[..last_start], edit rng)
  spoil(edit log[last_start + record_header_size..], edit rng)
  expect parsed(log) fails Damage.broken_log(_)
}
