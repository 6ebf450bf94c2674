test separator {
  0x1_0000_0005, 0x2_0000_0007 => 0x2_0000_0000
  0x2_0000_0005, 0x2_0000_0007 => 0x2_0000_0007
}

test "a key is stored in 12 bytes, lowest first" {
  var bytes = [u8(0xff); 14]
  store_key(edit bytes, 1, 0x0c0b_0a09_0807_0605_0403_0201)
  expect bytes == [0xff, 1, 2, 3, 4, 5, 6, 7, 8, 9, 10, 11, 12, 0xff]
  expect load_key(bytes, 1) == 0x0c0b_0a09_0807_0605_0403_0201
}
