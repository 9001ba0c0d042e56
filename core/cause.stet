// What a machine that's tracing adds to a violation: the instructions that led to it.

part of violation

pub type Cause =
  | overwritten(BadReturn)  // sp is where the call saved its return address.
  | sp_moved(BadReturn)

pub data BadReturn {
  sp: Word,
  saved_at: Word,   // Where this frame's call saved its return address.
  writer: Writer?,  // Of the word at sp, unless that's outside memory.
}

pub type Writer =
  | instruction(Culprit)  // The last store, push or call that wrote the word, on any stack.
  | host
  | never_written

// An instruction that ran, with the calls that were in progress on its stack just before.
pub data Culprit {
  kind: CulpritKind,
  at: Site,
  step: Int,
  stack: Int,
  calls: List<Call>,  // The innermost 8 at most, with the innermost first.
  depth: Size,        // How many calls there were.
}

// A computed call counts as a `call`.
pub type CulpritKind = store | push | call
