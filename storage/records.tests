import random
import ../simulated_disk { SimulatedDisk }

// A log with no salt is an earlier version's.
fn each_salt() -> Salt? { each<Salt?>(some(7), none) }

fn log_of(bodies: [List<u8>], salt: Salt?) -> List<u8> {
  var disk = SimulatedDisk.new()
  for body in bodies {
    end = disk.contents(:odd_log).size
    with Drive = edit disk {
      if end == 0 {
        _ = write_first_record(:odd_log, body)
      } else if salt is some(own) {
        var draft = Draft.of(body)
        _ = append_record(:odd_log, end, own, edit draft)
      } else {
        Drive.write(:odd_log, end, concat([plain_header(end, body), body]))
        Drive.sync()
      }
    }
  }

  disk.cut_power(0)
  copy disk.contents(:odd_log)
}

fn body_start(offset: Size, salt: Salt?) -> Size {
  offset + if offset == 0 or salt is none { plain_header_size } else { salted_header_size }
}

data Parsed { bodies: List<List<u8>>, end: Size, torn_size: Size }

fn parsed(log: [u8], salt: Salt?) -> Parsed {
  records = parse_records(log, salt)
  var bodies = List<List<u8>>()
  records.for_each_body(0, body => bodies.push(body))
  Parsed { bodies, end: records.whole.size, torn_size: records.torn_size }
}

const samples: List<List<u8>> = [[1, 2, 3], [4, 5]]
const first_end = plain_header_size + 3

test "saved records read back after a power cut" (bodies: List<List<u8>>) {
  salt = each_salt()
  log = log_of(bodies, salt)
  expect parsed(log, salt) == Parsed { bodies, end: log.size, torn_size: 0 }
}

test "a last record that's cut short is dropped" {
  salt = each_salt()
  size = each(first_end..log_of(samples, salt).size)
  expect parsed(log_of(samples, salt)[..size], salt)
    == Parsed { bodies: [samples[0]], end: first_end, torn_size: size - first_end }
}

test "a last record with a wrong byte is dropped" {
  salt = each_salt()
  var log = log_of(samples, salt)
  log[each(first_end..log.size)] ^= 0x10
  expect parsed(log, salt).bodies == [samples[0]]
}

test "a wrong byte in an earlier record is damage" {
  salt = each_salt()
  var log = log_of(samples, salt)
  log[each(0..first_end)] ^= 0x10
  expect parsed(log, salt) fails Damage.broken_log(0)
}

test "zeros, or a record from another offset, aren't records" {
  salt = each_salt()
  expect parsed([u8(0); 100], salt).bodies.is_empty()
  expect parsed(log_of(samples, salt)[first_end..], salt).bodies.is_empty()
  moved = log_of([samples[0]], salt) + log_of([[], samples[1]], salt)[plain_header_size..]
  expect parsed(moved, salt).bodies == [samples[0]]
}

test "another log's records are dropped as torn, however many there are" {
  log = log_of([samples[0], [4], [5], [6]], each_salt())
  expect parsed(log, 8)
    == Parsed { bodies: [samples[0]], end: first_end, torn_size: log.size - first_end }
}

fn any_bodies(edit rng: random.Rng) -> List<List<u8>> {
  List.filled_by(rng.between(2, 6), _ => rng.bytes(rng.between(1, 40)))
}

// Changes at least one of these bytes, and maybe all of them.
fn spoil(edit bytes: [u8], edit rng: random.Rng) {
  (chosen, share) = (rng.below(bytes.size), [0.0, 0.1, 1.0][rng.below(3)])
  for at in 0..bytes.size {
    if at == chosen or rng.chance(share) { bytes[at] ^= u8(rng.between(1, 255)) }
  }
}

test "whatever becomes of the last record, only that one is dropped" (seed: Int) {
  salt = each_salt()
  var rng = random.new(seed)
  bodies = any_bodies(edit rng)
  kept = bodies[..bodies.size - 1]
  end = log_of(kept, salt).size
  var log = log_of(bodies, salt)
  spoil(edit log[end..], edit rng)
  if rng.chance(0.5) { log.truncate(rng.between(end, log.size)) }
  expect parsed(log, salt) == Parsed { bodies: kept, end, torn_size: log.size - end }
}

test "an earlier record's damaged body is reported, whatever is left of the rest" (seed: Int) {
  salt = each_salt()
  var rng = random.new(seed)
  bodies = any_bodies(edit rng)
  damaged = rng.below(bodies.size - 1)
  (start, end) = (log_of(bodies[..damaged], salt).size, log_of(bodies[..damaged + 1], salt).size)
  var log = log_of(bodies, salt)
  spoil(edit log[body_start(start, salt)..end], edit rng)
  spoil(edit log[end..], edit rng)
  if rng.chance(0.5) { log.truncate(rng.between(end + 1, log.size)) }
  expect parsed(log, salt) fails Damage.broken_log(start)
}

test "any damage before the last record is reported, if that has kept its header" (seed: Int) {
  salt = each_salt()
  var rng = random.new(seed)
  bodies = any_bodies(edit rng)
  last_start = log_of(bodies[..bodies.size - 1], salt).size
  var log = log_of(bodies, salt)
  spoil(edit log[..last_start], edit rng)
  spoil(edit log[body_start(last_start, salt)..], edit rng)
  expect parsed(log, salt) fails Damage.broken_log(_)
}
