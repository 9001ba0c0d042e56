// What a machine that's tracing adds to a violation: the instructions that led to it.

part of violation

pub type Cause =
  | overwritten(BadReturn)  // sp is where the call saved its return address.
  | sp_moved(BadReturn)
  | token(BadToken)
  | restarted(Culprit)  // A restart ended the token, which this instruction had made.
  | forgotten  // The token is dead, and isn't one of the `max_dead_tokens` that died latest.

pub data BadReturn {
  sp: Word,
  saved_at: Word,   // Where this frame's call saved its return address.
  writer: Writer?,  // Of the word at sp, unless that's outside memory.
}

pub type Writer =
  | instruction(Culprit)  // The last store, push or call that wrote the word, on any stack.
  | host
  | never_written

pub data BadToken {
  made: Culprit,   // A mark, a new_stack, or the swap_stack that suspended its stack.
  ended: Ending?,  // A token that's on another stack, or of the wrong kind, may not have ended.
}

pub data Ending { by: Culprit, reason: Reason }

// The first five are for a mark's token, and the last two for a stack's.
pub type Reason =
  | used
  | dropped
  | earlier_mark  // One was used or dropped, even if that also ended this mark's frame.
  | frame_returned
  | stack_ended  // By end_stack or discard_stack.
  | resumed      // By swap_stack or end_stack.
  | discarded

// An instruction that ran, with the calls that were in progress on its stack just before.
pub data Culprit {
  kind: CulpritKind,
  at: Site,
  step: Int,
  stack: Int,
  calls: List<Call>,  // The innermost 8 at most, with the innermost first.
  depth: Size,        // How many calls there were.
  // Whether it ran before the latest restart. If so, `stack` is the number that its stack had then.
  before_restart: Bool = false,
}

// A computed call counts as a `call`.
pub type CulpritKind =
  | store
  | push
  | call
  | ret
  | mark
  | drop_mark
  | unwind
  | new_stack
  | swap_stack
  | end_stack
  | discard_stack
