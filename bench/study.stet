// Times a drought study: a 1 GiB matrix of floats, with 256 MiB on the accelerator.
//
// The answers go to standard output and the times to the log, so that two builds can be compared.

import math
import random { Rng }
import uvm { Access, Array, Memory, float_size }

const plant_count = 32_768
const marker_count = 4096
const row_size = marker_count * float_size
const accelerator_pages = (256 << 20) / 4096
const rounds = 8

const learning_rate = 0.0001
const rows_per_look = 16
const scattered_batches = 4000
const scattered_batch_size = 1024
const busy_size = 64 << 20
const column_count = 32
const rewritten_rows = plant_count / 2
const checked_rows = 1024

// `checksum` depends on some of what each read returned.
type Study {
  memory: Memory,
  matrix: Array,
  effects: Array,
  progress: Array,
  rng: Rng = random.new(1),
  checksum: u64 = 0,
  times: Map<Text, Duration> = Map(),
}

fn Study.new() -> Study {
  var memory = Memory(accelerator_pages)
  matrix = memory.allocate("matrix", plant_count * row_size)
  effects = memory.allocate("effects", row_size)
  progress = memory.allocate("progress", float_size)
  Study { memory, matrix, effects, progress }
}

fn Study.row(self, plant: Int) -> Int { @matrix.address + plant * row_size }

fn Study.note(edit self, word: u64) { @checksum = @checksum.rotate_left(5) +% word }

fn Study.timed<E>(edit self, part: Str, work: fn(edit Study) fails E) {
  start = Clock.monotonic()
  work(edit self)
  @times.get_or_insert(part, 0s) += Clock.monotonic() - start
}

// Each row is a different stretch of one random list, so that making it up takes no time.
fn Study.fill(edit self) {
  markers = List.filled_by(plant_count + marker_count, _ => F64(@rng.between(-1, 1)))
  for plant in 0..plant_count {
    @memory.write_floats(:host, @row(plant), markers[plant..plant + marker_count])
  }
}

fn Study.fit(edit self) {
  for plant in 0..plant_count {
    markers = @memory.read_floats(:accelerator, @row(plant), marker_count)
    var effects = @memory.read_floats(:accelerator, @effects.address, marker_count)
    add_scaled(edit effects, markers, learning_rate * (markers[17] - math.dot(markers, effects)))
    @memory.write_floats(:accelerator, @effects.address, effects)

    done = @memory.read_floats(:accelerator, @progress.address, 1)[0]
    @memory.write_floats(:accelerator, @progress.address, [done + 1.0])
    if (plant + 1) % rows_per_look == 0 {
      @note(@memory.read_floats(:host, @progress.address, 1)[0].bits())
    }
  }
}

simd fn add_scaled(edit totals: [F64], values: [F64], scale: F64) {
  require totals.size == values.size

  for at in 0..totals.size { totals[at] += scale * values[at] }
}

// A batch's writes store whatever the batches before it left in the buffer.
fn Study.scatter(edit self) {
  busy = @row(@rng.below(plant_count - busy_size / row_size))
  var buffer = List.filled(scattered_batch_size * float_size, u8(0))
  for _ in 0..scattered_batches {
    accesses = List.filled_by(scattered_batch_size, _ => {
      (start, size) = if @rng.below(10) < 9 {
        (busy, busy_size)
      } else {
        (@matrix.address, @matrix.size)
      }

      address = start + @rng.below(size / float_size) * float_size
      Access { kind: if @rng.below(4) == 0 { :write } else { :read }, address, size: float_size }
    })

    @memory.run(:accelerator, accesses, edit buffer)
    @note_words(buffer)
  }
}

fn Study.read_columns(edit self) {
  var buffer = List.filled(plant_count * float_size, u8(0))
  for _ in 0..column_count {
    offset = @rng.below(marker_count) * float_size
    accesses = List.filled_by(plant_count, plant => {
      Access { kind: :read, address: @row(plant) + offset, size: float_size }
    })

    @memory.run(:accelerator, accesses, edit buffer)
    @note_words(buffer)
  }
}

fn Study.note_words(edit self, bytes: [u8]) {
  for at in 0..bytes.size by float_size { @note(bytes.load_le64(at)) }
}

fn Study.rewrite(edit self, first_plant: Int, edit rows: [u8]) {
  accesses = List.filled_by(rewritten_rows, at => {
    Access { kind: :write, address: @row(first_plant + at), size: row_size }
  })

  @memory.run(:accelerator, accesses, edit rows)
}

fn Study.read_back(edit self, first_plant: Int) {
  for effect in @memory.read_floats(:host, @effects.address, marker_count) { @note(effect.bits()) }
  for plant in first_plant..first_plant + rewritten_rows by rewritten_rows / checked_rows {
    @note(@memory.read_floats(:host, @row(plant), marker_count)[plant % marker_count].bits())
  }

  Console.print(@memory.report())
}

fn main() {
  var study = Study.new(), new_rows = List<u8>()
  study.timed("fill", Study.fill)
  study.timed("making up new rows", (edit it) => {
    markers = List.filled_by(rewritten_rows + marker_count, _ => F64(it.rng.between(-1, 1)))
    new_rows.reserve_exact(rewritten_rows * row_size)
    for at in 0..rewritten_rows {
      new_rows.put_le64s(markers[at..at + marker_count], marker => marker.bits())
    }
  })

  for round in 0..rounds {
    first_plant = round % 2 * rewritten_rows
    study.timed("rows", Study.fit)
    study.timed("scattered batches", Study.scatter)
    study.timed("columns", Study.read_columns)
    study.timed("rewrite", (edit it) => it.rewrite(first_plant, edit new_rows))
    study.timed("read back", (edit it) => it.read_back(first_plant))
  }

  Console.print("checksum {study.checksum}")
  for part, time in study.times { Log.line("{time.ms()} ms: {part}") }
}
