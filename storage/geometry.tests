test "a block has up to eight cells, of at least 256 bytes" {
  sizes = [128, 511, 512, 1001, 2048, 4096, 65_536]
  expect sizes.map(size => Int(Geometry.for_blank_drive(size).cell_size()))
    == [128, 511, 256, 500, 256, 512, 8192]
}

test "the places of a drive's cells cover it exactly, and a block's are in a row" (
  geometry: Geometry,
) {
  (cells, size) = (geometry.cells_per_block(), geometry.cell_size())
  var offset = 0
  for block in 0..3 {
    for side in [u8(0), 1] {
      for id in block * cells..(block + 1) * cells {
        expect geometry.offset_of(u32(id), side) == offset
        offset += size
      }
    }
  }
}
