test "nobody may write a page while both sides hold it" {
  var residency = Residency.new()
  residency.share(:accelerator, 0b11)
  expect residency.writable(:accelerator) == 0 and residency.writable(:host) == ~u64(0b11)

  residency.make_writable(:accelerator, 0b01)
  expect residency.writable(:accelerator) == 0b01 and residency.held(:host) == ~u64(0b01)

  residency.share(:host, 0b01)
  residency.make_writable(:host, 0b11)
  expect residency == Residency.new()
}
