test "a checkpoint reads back as it was written" (checkpoint: Checkpoint) {
  expect Checkpoint.decode(checkpoint.encode()) == checkpoint
}

test "a checkpoint that's cut short, or in another format, is refused" {
  table = PageTable {
    geometry: Geometry { page_size: 4096 },
    places: [Place { side: 1, checksum: 7 }],
  }

  (anchors, salt, tag) = each<(Anchors?, Salt?, Text)>(
    (none, none, "RANK2"),
    (some((16, 24)), none, "RANK3"),
    (none, some(99), "RANK4"),
    (some((16, 24)), some(99), "RANK5"),
  )
  body = Checkpoint { generation: 3, table, anchors, salt }.encode()
  expect body.starts_with(tag)
  for size in 0..body.size {
    expect Checkpoint.decode(body[..size]) fails :malformed_record
  }

  for other in ["RANK2", "RANK3", "RANK4", "RANK5", "RANK6"] {
    if other != tag {
      expect Checkpoint.decode(body.replace(tag, other)) fails :malformed_record
    }
  }
}

test "a checkpoint whose cells are too small to be pages is refused" {
  table = PageTable { geometry: Geometry { page_size: 255 } }
  var body = Checkpoint { generation: 0, table, anchors: none, salt: none }.encode()
  body[16] = 1  // This is the number of halvings.
  expect Checkpoint.decode(body) fails :malformed_record
}
