test "one row has two rows of tiles for an accent, seven for a capital and two for a tail" {
  expect List.filled_by(11, i => Band.only.extent(i - 2).0)
    == [920, 870, 790, 720, 650, 580, 510, 440, 370, 300, 230]
}

test "both of two rows have tiles of the same size" {
  for row in -2..=8 { expect Band.top.extent(row).1 == Band.bottom.extent(row).1 }
}
