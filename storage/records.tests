import random
import ../simulated_disk { SimulatedDisk }

// A log whose later headers are plain is an earlier version's.
fn each_kind() -> HeaderKind { each<HeaderKind>(:salted(7), :plain) }

fn log_of(bodies: [List<u8>], kind: HeaderKind) -> List<u8> {
  var disk = SimulatedDisk.new()
  for body in bodies {
    end = disk.contents(:odd_log).size
    with Drive = edit disk {
      if end == 0 {
        _ = write_first_record(:odd_log, body)
      } else if kind is :salted(salt) {
        var draft = Draft.of(body)
        _ = append_record(:odd_log, end, salt, edit draft)
      } else {
        Drive.write(:odd_log, end, concat([plain_header(end, body), body]))
        Drive.sync()
      }
    }
  }

  disk.cut_power(0)
  copy disk.contents(:odd_log)
}

fn body_start(offset: Size, kind: HeaderKind) -> Size {
  offset + if offset == 0 or kind is :plain { plain_header_size } else { salted_header_size }
}

data Parsed { bodies: List<List<u8>>, end: Size, torn_size: Size }

fn parsed(log: [u8], kind: HeaderKind) -> Parsed {
  records = parse_records(log, _ => kind)
  var bodies = List<List<u8>>()
  records.for_each_body(0, body => bodies.push(body))
  Parsed { bodies, end: records.whole.size, torn_size: records.torn_size }
}

const samples: List<List<u8>> = [[1, 2, 3], [4, 5]]
const first_end = plain_header_size + 3

test "saved records read back after a power cut" (bodies: List<List<u8>>) {
  kind = each_kind()
  log = log_of(bodies, kind)
  expect parsed(log, kind) == Parsed { bodies, end: log.size, torn_size: 0 }
}

test "a last record that's cut short is dropped" {
  kind = each_kind()
  size = each(first_end..log_of(samples, kind).size)
  expect parsed(log_of(samples, kind)[..size], kind)
    == Parsed { bodies: [samples[0]], end: first_end, torn_size: size - first_end }
}

test "a last record with a wrong byte is dropped" {
  kind = each_kind()
  var log = log_of(samples, kind)
  log[each(first_end..log.size)] ^= 0x10
  expect parsed(log, kind).bodies == [samples[0]]
}

test "a wrong byte in an earlier record is damage" {
  kind = each_kind()
  var log = log_of(samples, kind)
  log[each(0..first_end)] ^= 0x10
  expect parsed(log, kind) fails Damage.broken_log(0)
}

test "zeros, or a record from another offset, aren't records" {
  kind = each_kind()
  expect parsed([u8(0); 100], kind).bodies.is_empty()
  expect parsed(log_of(samples, kind)[first_end..], kind).bodies.is_empty()
  moved = log_of([samples[0]], kind) + log_of([[], samples[1]], kind)[plain_header_size..]
  expect parsed(moved, kind).bodies == [samples[0]]
}

test "another log's records are dropped as torn, however many there are" {
  log = log_of([samples[0], [4], [5], [6]], each_kind())
  expect parsed(log, :salted(8))
    == Parsed { bodies: [samples[0]], end: first_end, torn_size: log.size - first_end }
}

fn any_bodies(edit rng: random.Rng) -> List<List<u8>> {
  List.filled_by(rng.between(2, 6), _ => rng.bytes(rng.between(1, 40)))
}

// Changes at least one of these bytes, and maybe all of them.
fn spoil(edit bytes: [u8], edit rng: random.Rng) {
  (chosen, share) = (rng.below(bytes.size), [0.0, 0.1, 1.0][rng.below(3)])
  for at in 0..bytes.size {
    if at == chosen or rng.chance(share) { bytes[at] ^= u8(rng.between(1, 255)) }
  }
}

test "whatever becomes of the last record, only that one is dropped" (seed: Int) {
  kind = each_kind()
  var rng = random.new(seed)
  bodies = any_bodies(edit rng)
  kept = bodies[..bodies.size - 1]
  end = log_of(kept, kind).size
  var log = log_of(bodies, kind)
  spoil(edit log[end..], edit rng)
  if rng.chance(0.5) { log.truncate(rng.between(end, log.size)) }
  expect parsed(log, kind) == Parsed { bodies: kept, end, torn_size: log.size - end }
}

test "an earlier record's damaged body is reported, whatever is left of the rest" (seed: Int) {
  kind = each_kind()
  var rng = random.new(seed)
  bodies = any_bodies(edit rng)
  damaged = rng.below(bodies.size - 1)
  (start, end) = (log_of(bodies[..damaged], kind).size, log_of(bodies[..damaged + 1], kind).size)
  var log = log_of(bodies, kind)
  spoil(edit log[body_start(start, kind)..end], edit rng)
  spoil(edit log[end..], edit rng)
  if rng.chance(0.5) { log.truncate(rng.between(end + 1, log.size)) }
  expect parsed(log, kind) fails Damage.broken_log(start)
}

test "any damage before the last record is reported, if that has kept its header" (seed: Int) {
  kind = each_kind()
  var rng = random.new(seed)
  bodies = any_bodies(edit rng)
  last_start = log_of(bodies[..bodies.size - 1], kind).size
  var log = log_of(bodies, kind)
  spoil(edit log[..last_start], edit rng)
  spoil(edit log[body_start(last_start, kind)..], edit rng)
  expect parsed(log, kind) fails Damage.broken_log(_)
}
