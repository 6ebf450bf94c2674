test "a checkpoint reads back as it was written" (checkpoint: Checkpoint) {
  expect Checkpoint.decode(checkpoint.encode()) == checkpoint
}

test "a checkpoint that's cut short, or in another format, is refused" {
  table = PageTable {
    geometry: Geometry { page_size: 4096 },
    places: [Place { side: 1, checksum: 7 }],
  }

  (anchors, tag, other) =
    each<(Anchors?, Text, Text)>((none, "RANK2", "RANK3"), (some((16, 24)), "RANK3", "RANK2"))
  body = Checkpoint.new(3, table, anchors).encode()
  expect body.starts_with(tag)
  for size in 0..body.size {
    expect Checkpoint.decode(body[..size]) fails :malformed_record
  }

  expect Checkpoint.decode(body.replace(tag, other)) fails :malformed_record
  expect Checkpoint.decode(body.replace(tag, "RANK4")) fails :malformed_record
}

test "a checkpoint whose cells are too small to be pages is refused" {
  table = PageTable { geometry: Geometry { page_size: 255 } }
  var body = Checkpoint { generation: 0, table }.encode()
  body[16] = 1  // This is the number of halvings.
  expect Checkpoint.decode(body) fails :malformed_record
}
