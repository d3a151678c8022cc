// Finds which columns of a page have to be sent.

// Runs of changed columns are joined across this many unchanged ones, or fewer.
const longest_gap = 3

// The columns from `start` up to `end`.
pub data Run { start: Size, end: Size }

// The runs of columns that differ, from left to right.
pub fn changed_runs(earlier: [u8], later: [u8]) -> List<Run> {
  require earlier.size == later.size

  // Each run starts and ends with a changed column, and each changed column is in a run.
  claim every run in result { run.start < run.end <= later.size }
  claim every run in result {
    earlier[run.start] != later[run.start] and earlier[run.end - 1] != later[run.end - 1]
  }

  claim every column, byte in later {
    byte == earlier[column] or any run in result { run.start <= column < run.end }
  }

  // Four unchanged columns in a row separate two runs, and fewer never do.
  claim every at in 1..result.size { result[at].start - result[at - 1].end >= 4 }
  claim every run in result {
    every from in run.start..run.end - 3 {
      any column in from..from + 4 { earlier[column] != later[column] }
    }
  }

  var runs = List<Run>()
  for column, byte in later {
    if byte == earlier[column] { continue }
    if runs.last() is some(last) and column - last.end <= longest_gap {
      runs[runs.size - 1].end = column + 1
    } else {
      runs.push(Run { start: column, end: column + 1 })
    }
  }

  runs
}
