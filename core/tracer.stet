// What a machine that's tracing remembers, so that a violation can give its cause. It's all kept
// here, and none in a frame or a stack, so that a machine that isn't tracing doesn't pay for it.

import ./code { Address, Word }
import ./stack { Frame }
import ./violation { CulpritKind }

// Turns tracing on, when it's passed to `Machine.new`.
pub data Tracing {}

// Keeping only this many calls is what stops a deep one from costing more.
pub const max_calls = 8

// A Culprit (see cause.stet) as plain numbers. The innermost of its frames is last.
pub data Act {
  kind: CulpritKind,
  pc: Address,
  step: Int,
  stack: Int,
  frames: List<Frame>,
  depth: Size,
}

// The value is kept to tell whether the host has changed the word since.
pub data Write { value: Word, by: Act }

pub type Tracer {
  // The last write to each address that has had one.
  pub readonly writes: Map<Word, Write> = Map(),
  // Where each frame of the running stack saved its return address, with the innermost last.
  pub readonly saved_at: List<Word> = [],
  // The same for each suspended stack that has run, by its token.
  pub readonly suspended: Map<Word, List<Word>> = Map(),
}

pub fn Tracer.new(_tracing: Tracing) -> Tracer { Tracer {} }

pub fn Tracer.note_write(edit self, address: Word, value: Word, take by: Act) {
  @writes[address] = Write { value, by }
}

pub fn Tracer.enter_frame(edit self, saved_at: Word) { @saved_at.push(saved_at) }

// Forgets the running stack's frames, apart from the outermost `depth` of them.
pub fn Tracer.leave_frames(edit self, depth: Size) { @saved_at.truncate(depth) }

// Goes on with the frames of the stack that this token resumed, and returns those that it had.
pub fn Tracer.resume_frames(edit self, token: Word) -> ignorable List<Word> {
  replace(edit @saved_at, @suspended.swap_remove(token) else [])
}

pub fn Tracer.swap_frames(edit self, spent: Word, given: Word) {
  left = @resume_frames(spent)
  @suspended[given] = left
}

pub fn Tracer.discard_frames(edit self, token: Word) { @suspended.swap_remove(token) }
