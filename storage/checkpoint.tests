test "a checkpoint reads back as it was written" (checkpoint: Checkpoint) {
  expect Checkpoint.decode(checkpoint.encode()) == checkpoint
}

test "a checkpoint that's cut short, or in another format, is refused" {
  table = PageTable {
    geometry: Geometry { page_size: 4096 },
    places: [Place { side: 1, checksum: 7 }],
  }

  body = Checkpoint { generation: 3, table }.encode()
  for size in 0..body.size {
    expect Checkpoint.decode(body[..size]) fails :malformed_record
  }

  expect Checkpoint.decode(body.replace("RANK2", "RANK3")) fails :malformed_record
}

test "a checkpoint whose cells are too small to be pages is refused" {
  table = PageTable { geometry: Geometry { page_size: 255 } }
  var body = Checkpoint { generation: 0, table }.encode()
  body[16] = 1  // This is the number of halvings.
  expect Checkpoint.decode(body) fails :malformed_record
}
