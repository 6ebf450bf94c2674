test "a block has up to eight cells, of at least 256 bytes" {
  sizes = [128, 511, 512, 1001, 2048, 4096, 65_536]
  expect sizes.map(size => Int(Geometry.for_blank_drive(size).cell_size()))
    == [128, 511, 256, 500, 256, 512, 8192]
}

test "the places of large and small pages cover the drive exactly" (
  geometry: Geometry,
  blocks_are_small: List<Bool>,
) {
  var id = 0, offset = 0
  for is_small in blocks_are_small {
    cells = if is_small { 1 } else { geometry.cells_per_block() }
    for _ in 0..geometry.cells_per_block() / cells {
      for side in [u8(0), 1] {
        expect geometry.offset_of(u32(id), side, cells) == offset
        offset += cells * geometry.cell_size()
      }

      id += cells
    }
  }
}
