// Copies many long ranges on several threads.

// Less than this isn't worth waking other threads for.
const least_shared_size = 1 << 20

// Each part looks through all the moves, so there are only a few.
const part_count = 16

pub data Move { from: Size, to: Size, size: Size }

// What's at a position of the target, which had `before` there, after the first `count` moves.
pub spec fn byte_after(moves: [Move], count: Int, source: [u8], at: Int, before: u8) -> u8 {
  decreases count

  if not (0 < count <= moves.size) { return before }
  move = moves[count - 1]
  if move.to <= at < move.to + move.size { return source.get(move.from + at - move.to) else 0 }
  byte_after(moves, count - 1, source, at, before)
}

pub spec fn fit(moves: [Move], source: [u8], target: [u8]) -> Bool {
  every move in moves {
    move.from + move.size <= source.size and move.to + move.size <= target.size
  }
}

// Gives the result of making the moves in order. Each thread has its own part of the target.
pub fn copy_all(moves: [Move], source: [u8], edit target: [u8]) {
  proved require fit(moves, source, target) and moves.sum(move => Int(move.size)) <= 1 << 56
  claim never panics
  claim terminates
  claim every at in 0..target.size {
    target[at] == byte_after(moves, moves.size, source, at, (old target)[at])
  }

  if moves.sum(move => Int(move.size)) < least_shared_size {
    copy_part(moves, source, 0, edit target)
  } else {
    copy_in_parts(moves, source, edit target)
  }
}

fn copy_in_parts(moves: [Move], source: [u8], edit target: [u8]) {
  proved require fit(moves, source, target)
  claim never panics
  claim every at in 0..target.size {
    target[at] == byte_after(moves, moves.size, source, at, (old target)[at])
  }

  var low = target.size, high = 0
  for done, move in moves {
    invariant every at in 0..target.size {
      low <= at < high or byte_after(moves, done, source, at, target[at]) == target[at]
    }

    (low, high) = (min(low, move.to), max(high, move.to + move.size))
  }

  if low >= high { return }

  target[low..high].parallel_chunks((high - low).ceil_div(part_count), (start, edit part) => {
    invariant every at in 0..target.size {
      target[at]
        == if low <= at < low + start {
          byte_after(moves, moves.size, source, at, (old target)[at])
        } else {
          (old target)[at]
        }
    }

    copy_part(moves, source, low + start, edit part)
  })
}

// Copies what falls in `part`, which is the target from `start` on.
fn copy_part(moves: [Move], source: [u8], start: Int, edit part: [u8]) {
  proved require 0 <= start <= 1 << 56
    and every move in moves { move.from + move.size <= source.size }
  claim never panics
  claim every at in 0..part.size {
    part[at] == byte_after(moves, moves.size, source, start + at, (old part)[at])
  }

  for move in moves {
    (low, high) = (max(move.to, start), min(move.to + move.size, start + part.size))
    if low < high {
      from = move.from + (low - move.to)
      part[low - start..high - start].copy_from(source[from..from + (high - low)])
    }
  }
}
