import ../simulated_disk { SimulatedDisk }

fn log_of(bodies: [List<u8>]) -> List<u8> {
  var disk = SimulatedDisk.new(), end = 0
  with Drive = edit disk {
    for body in bodies {
      var draft = Draft.of(body)
      end = append_record(:odd_log, end, edit draft)
    }
  }

  disk.cut_power(0)
  copy disk.contents(:odd_log)
}

data Parsed { bodies: List<List<u8>>, end: Size, torn_size: Size }

fn parsed(log: [u8]) -> Parsed {
  records = parse_records(log)
  var bodies = List<List<u8>>()
  records.for_each_body(0, body => bodies.push(body))
  Parsed { bodies, end: records.whole.size, torn_size: records.torn_size }
}

const samples: List<List<u8>> = [[1, 2, 3], [4, 5]]
const first_end = record_header_size + 3
const second_end = first_end + record_header_size + 2

test "saved records read back after a power cut" (bodies: List<List<u8>>) {
  log = log_of(bodies)
  expect parsed(log) == Parsed { bodies, end: log.size, torn_size: 0 }
}

test "a last record that's cut short is dropped" {
  size = each(first_end..second_end)
  expect parsed(log_of(samples)[..size])
    == Parsed { bodies: [samples[0]], end: first_end, torn_size: size - first_end }
}

test "a last record with a wrong byte is dropped" {
  var log = log_of(samples)
  log[each(first_end..second_end)] ^= 0x10
  expect parsed(log).bodies == [samples[0]]
}

test "a wrong byte in an earlier record is damage" {
  var log = log_of(samples)
  log[each(0..first_end)] ^= 0x10
  expect parsed(log) fails Damage.broken_log(0)
}

test "zeros, or a record from another offset, aren't records" {
  expect parsed([u8(0); 100]).bodies.is_empty()
  expect parsed(log_of(samples)[first_end..]).bodies.is_empty()
}
