// An instruction that ran, as a machine that's tracing remembers it.

import ./code { Address }
import ./stack { Frame }
import ./violation { CulpritKind }

// Keeping only this many calls is what stops a deep one from costing more.
pub const max_calls = 8

// A Culprit (see cause.stet) as plain numbers. The innermost of its frames is first, and any past
// `depth` are blank. With a list of just the real ones, a deep call took up to twice as long.
pub data Act {
  kind: CulpritKind,
  pc: Address,
  step: Int,
  stack: Int,
  frames: [Frame; max_calls],
  depth: Size,
}
