// Copies many long ranges on several threads.

// Less than this isn't worth waking other threads for.
const least_shared_size = 1 << 20

// Each part looks through all the moves, so there are only a few.
const part_count = 16

pub data Move { from: Size, to: Size, size: Size }

// Gives the result of making the moves in order. Each thread has its own part of the target.
pub fn copy_all(moves: [Move], source: [u8], edit target: [u8]) {
  if moves.sum(move => Int(move.size)) < least_shared_size {
    copy_part(moves, source, 0, edit target)
  } else {
    copy_in_parts(moves, source, edit target)
  }
}

fn copy_in_parts(moves: [Move], source: [u8], edit target: [u8]) {
  var low = target.size, high = 0
  for move in moves {
    (low, high) = (min(low, move.to), max(high, move.to + move.size))
  }

  if low >= high { return }

  target[low..high].parallel_chunks((high - low).ceil_div(part_count), (start, edit part) => {
    copy_part(moves, source, low + start, edit part)
  })
}

// Copies what falls in `part`, which is the target from `start` on.
fn copy_part(moves: [Move], source: [u8], start: Int, edit part: [u8]) {
  for move in moves {
    (low, high) = (max(move.to, start), min(move.to + move.size, start + part.size))
    if low < high {
      from = move.from + (low - move.to)
      part[low - start..high - start].copy_from(source[from..from + (high - low)])
    }
  }
}
