test "a checkpoint reads back as it was written" (checkpoint: Checkpoint) {
  expect Checkpoint.decode(checkpoint.encode()) == checkpoint
}

test "a checkpoint that's cut short, or in another format, is refused" {
  table = PageTable {
    geometry: Geometry { page_size: 4096 },
    places: [Place { side: 1, checksum: 7 }],
  }

  (anchors, action_headers, tag) = each<(Anchors?, HeaderKind, Text)>(
    (none, :plain, "RANK2"),
    (some((16, 24)), :plain, "RANK3"),
    (none, :salted(99), "RANK4"),
    (some((16, 24)), :salted(99), "RANK5"),
  )
  body = Checkpoint { generation: 3, table, anchors, action_headers }.encode()
  expect body.starts_with(tag)
  for size in 0..body.size {
    expect Checkpoint.decode(body[..size]) fails :malformed_record
  }

  for other in ["RANK2", "RANK3", "RANK4", "RANK5", "RANK6"] {
    if other != tag {
      expect Checkpoint.decode(body.replace(tag, other)) fails :malformed_record
    }
  }
}

test "a checkpoint whose cells are too small to be pages is refused" {
  table = PageTable { geometry: Geometry { page_size: 255 } }
  var body = Checkpoint { generation: 0, table, anchors: none, action_headers: :plain }.encode()
  body[16] = 1  // This is the number of halvings.
  expect Checkpoint.decode(body) fails :malformed_record
}
