// Answers a batch of questions about slices of one list, by Mo's algorithm. The ranges are
// reordered so that a single window, updated item by item, travels a short way between them.

pub module

import ./src/range

pub type Range = range.Range
pub type BadRange = range.BadRange
