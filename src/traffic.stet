// What has crossed the link for one array, and why.

import unicode { Align }
import ./advice { Advice }

pub data Traffic {
  // A page counts once in each batch that couldn't use it as it was, on either side.
  faults: Int = 0,

  // Further faults on those pages in the same batches, which cost nothing.
  duplicate_faults: Int = 0,

  // Pages that were fetched, to either side, only because of their neighbors.
  prefetched_pages: Int = 0,
  evicted_pages: Int = 0,

  // How many times a page was left on the host because it kept bouncing.
  pinned_pages: Int = 0,

  // A transfer carries consecutive pages of one block, in either direction.
  transfers: Int = 0,
  bytes_to_accelerator: Int = 0,
  bytes_to_host: Int = 0,

  // What the accelerator read or wrote in pinned pages. It isn't part of any transfer.
  remote_bytes: Int = 0,
}

// The pager's proofs allow a panic here, since nothing keeps a count from passing 2^63.
pub inline fn increase(edit count: Int, amount: Int) { count += amount }

const headings: List<Text> = [
  "array", "faults", "duplicates", "prefetched", "evicted", "pinned", "transfers", "bytes in",
  "bytes out", "bytes remote",
]

// Lays out a table with a row for each named array. "In" is toward the accelerator.
pub fn format_table(arrays: [(Text, Traffic, Advice)]) -> Text {
  shows_advice = arrays.any(((_, _, advice)) => advice is not :automatic)
  var rows: List<List<Text>> = [headings]
  if shows_advice { rows[0].push("advice") }
  for (name, traffic, advice) in arrays {
    var row: List<Text> = [name]
    for count in traffic.columns() { row.push(count.with_commas()) }
    if shows_advice { row.push(advice.name) }
    rows.push(row)
  }

  var alignments = List.filled(headings.size, Align.right)
  alignments[0] = :left
  unicode.format_table(rows, alignments)
}

fn Traffic.columns(self) -> List<Int> {
  [
    @faults,
    @duplicate_faults,
    @prefetched_pages,
    @evicted_pages,
    @pinned_pages,
    @transfers,
    @bytes_to_accelerator,
    @bytes_to_host,
    @remote_bytes,
  ]
}
