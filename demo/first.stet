import uvm { Access, Memory, float_size }

fn main() {
  // The accelerator has 256 frames of 4 KiB, and the matrix is eight times as large.
  var memory = Memory(256)
  (plants, row_size) = (2048, 512 * float_size)
  soil = memory.allocate("soil", plants * row_size)

  // The host fills in a row for each plant. Each of these calls is a batch of one access.
  for plant in 0..plants {
    memory.write_floats(:host, soil.address + plant * row_size, List.filled(512, 0.5))
  }

  // The accelerator halves every reading, at the same addresses.
  for plant in 0..plants {
    row = soil.address + plant * row_size
    moisture = memory.read_floats(:accelerator, row, 512)
    memory.write_floats(:accelerator, row, moisture.map(level => level / 2.0))
  }

  // A batch can have any number of accesses. In this one, the host reads a float from every row.
  column = List.filled_by(plants, plant => {
    Access { kind: :read, address: soil.address + plant * row_size, size: float_size }
  })

  var buffer = List.filled(plants * float_size, u8(0))

  // allow(slow-guard): checking the buffer's size costs little beside the batch
  memory.run(:host, column, edit buffer)
  Console.print("The first column adds up to {buffer.load_le64s(F64.from_bits).sum()}.")
  Console.print(memory.report())
}
