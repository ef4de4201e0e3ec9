// Finds the genetic markers that predict drought tolerance, by gradient descent on a matrix that's
// four times the size of the accelerator's memory.

import math
import random
import uvm { Array, Memory, Options, float_size }

const plant_count = 4096
const marker_count = 512
const row_size = marker_count * float_size
const accelerator_pages = 1024
const passes = 3
const learning_rate = 0.002

// The markers that really matter, and their effects, which the fit should find.
const true_effects = [(17, 1.5), (230, -0.75), (401, 0.5)]

data Study {
  // A row of markers for each plant.
  genotypes: Array,
  tolerance: Array,
  effects: Array,

  // The number of plants that this pass has finished. The host watches it, so its page bounces.
  progress: Array,
}

// The host fills in the measurements.
fn load_study(edit memory: Memory) -> Study {
  study = Study {
    genotypes: memory.allocate("genotypes", plant_count * row_size),
    tolerance: memory.allocate("tolerance", plant_count * float_size),
    effects: memory.allocate("effects", row_size),
    progress: memory.allocate("progress", float_size),
  }

  var rng = random.new(1)
  for plant in 0..plant_count {
    markers = List.filled_by(marker_count, _ => F64(rng.between(-1, 1)))
    tolerance = true_effects.sum(((marker, effect)) => markers[marker] * effect)
    memory.write_floats(:host, study.genotypes.address + plant * row_size, markers)
    memory.write_floats(:host, study.tolerance.address + plant * float_size, [tolerance])
  }

  study
}

// The accelerator moves the effects toward one plant's measurement, using the host's addresses.
fn fit_plant(edit memory: Memory, study: Study, plant: Int) {
  row = study.genotypes.address + plant * row_size
  markers = memory.read_floats(:accelerator, row, marker_count)
  measured = memory.read_floats(:accelerator, study.tolerance.address + plant * float_size, 1)[0]
  var effects = memory.read_floats(:accelerator, study.effects.address, marker_count)

  step = learning_rate * (measured - math.dot(markers, effects))
  for marker in 0..marker_count { effects[marker] += step * markers[marker] }
  memory.write_floats(:accelerator, study.effects.address, effects)
  memory.write_floats(:accelerator, study.progress.address, [F64(plant + 1)])
}

fn advise_study(edit memory: Memory, study: Study) {
  // Each pass goes through the matrix from end to end, and finds some of the last pass still there.
  memory.advise(study.genotypes, :stream)

  // These are small, and every plant needs them.
  memory.advise(study.tolerance, :keep)
  memory.advise(study.effects, :keep)

  // Only 8 bytes of its page change between the host's looks.
  memory.advise(study.progress, :remote)
}

fn run_study(title: Str, options: Options, is_advised: Bool = false) {
  var memory = Memory(accelerator_pages, options)
  study = load_study(edit memory)
  if is_advised { advise_study(edit memory, study) }
  for _ in 0..passes {
    for plant in 0..plant_count {
      fit_plant(edit memory, study, plant)
      _ = memory.read_floats(:host, study.progress.address, 1)
    }
  }

  Console.print(title)
  for marker, effect in memory.read_floats(:host, study.effects.address, marker_count) {
    if effect.abs() > 0.1 {
      Console.print("  marker {marker} has effect {effect.to_fixed(2)}")
    }
  }

  Console.print(memory.report())
}

fn main() {
  run_study("Moving only the pages that fault:", Options { prefetch: false, pinning: none })
  run_study("With prefetching and pinning:", Options {})
  run_study("With advice for each array:", Options {}, is_advised: true)
}
