test "each mapped page has its own bytes, and a frame can be used again" {
  var frames = Frames.new(2, 3)
  frames.cover(10)
  frames.map(9)
  frames.map(4)
  frames.at(72, 8).copy_from("sorghum!")
  frames.at(32, 8).copy_from("millet!!")
  expect frames.vacant_count() == 0 and frames.at(75, 4) == "ghum"

  frames.unmap(9)
  frames.map(0)
  frames.at(0, 8).fill(0)
  expect frames.at(32, 6) == "millet"
}
