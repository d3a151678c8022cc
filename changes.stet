// Finds which columns of a page have to be sent.

// Runs of changed columns are joined across this many unchanged ones, or fewer.
const longest_gap = 3

// The columns from `start` up to `end`.
pub data Run { start: Size, end: Size }

// The runs of columns that differ, from left to right.
pub fn changed_runs(earlier: [u8], later: [u8]) -> List<Run> {
  require earlier.size == later.size

  var runs = List<Run>()
  for column, byte in later {
    if byte == earlier[column] { continue }
    if runs.last() is some(last) and column - last.end <= longest_gap {
      runs[runs.size - 1].end = column + 1
    } else {
      runs.push(Run { start: column, end: column + 1 })
    }
  }

  runs
}
