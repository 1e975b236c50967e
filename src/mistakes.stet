// Mistakes in the files that the collector writes.

// What's wrong with the line that's being read.
pub data BadLine { message: Text }

pub data Mistake { line: Int, message: Text }

// All the mistakes in one file, so that they can be mended in one go.
pub data BadFile { name: Text, mistakes: List<Mistake> }

// Puts the mistakes in the order of their lines. A line with several keeps the one that came first.
pub fn one_per_line(take found: List<Mistake>) -> List<Mistake> {
  found.sort_by(mistake => mistake.line)
  found.dedup_by(mistake => mistake.line)
  found
}
