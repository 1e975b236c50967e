// Mistakes in the files that the collector writes.

// What's wrong with the line that's being read.
pub data BadLine { message: Text }

pub data Mistake { line: Int, message: Text }

// All the mistakes in one file, so that they can be mended in one go.
pub data BadFile { name: Text, mistakes: List<Mistake> }
