// What a machine that's tracing remembers, so that a violation can give its cause. It's all kept
// here, and none in a frame or a stack, so that a machine that isn't tracing doesn't pay for it.

import ./code { Address, Word }
import ./stack { Frame, Mark }
import ./violation { CulpritKind, Reason }

// Turns tracing on, when it's passed to `Machine.new`.
pub data Tracing {
  // Every live token is remembered, and this many of those that died latest, of both kinds.
  max_dead_tokens: Size = 65_536,
}

// Keeping only this many calls is what stops a deep one from costing more.
pub const max_calls = 8

// A Culprit (see cause.stet) as plain numbers. The innermost of its frames is first, and any past
// `depth` are blank. With a list of just the real ones, a deep call took up to twice as long.
pub data Act {
  kind: CulpritKind,
  pc: Address,
  step: Int,
  stack: Int,
  frames: [Frame; max_calls],
  depth: Size,
}

// The value is kept to tell whether the host has changed the word since.
pub data Write { value: Word, by: Act }

// Where a token leads, and what made it.
pub data Birth { target: Address, by: Act }

pub data Death { token: Word, birth: Birth, by: Act, reason: Reason }

pub type Tracer {
  pub readonly max_dead_tokens: Size,
  // The last write to each address that has had one.
  pub readonly writes: Map<Word, Write> = Map(),
  // Where each frame of the running stack saved its return address, with the innermost last.
  pub readonly saved_at: List<Word> = [],
  // The same for each suspended stack that has run, by its token.
  pub readonly suspended: Map<Word, List<Word>> = Map(),
  pub readonly live: Map<Word, Birth> = Map(),
  // The latest is last. Only a violation looks one up, so they don't need an index.
  pub readonly dead: Deque<Death> = Deque(),
}

pub fn Tracer.new(tracing: Tracing) -> Tracer {
  Tracer { max_dead_tokens: tracing.max_dead_tokens }
}

pub fn Tracer.note_write(edit self, address: Word, value: Word, by: Act) {
  @writes[address] = Write { value, by }
}

pub fn Tracer.enter_frame(edit self, saved_at: Word) { @saved_at.push(saved_at) }

// Forgets the running stack's frames, apart from the outermost `depth` of them.
pub fn Tracer.leave_frames(edit self, depth: Size) { @saved_at.truncate(depth) }

// Goes on with the frames of the stack that this token resumed, and returns those that it had.
pub fn Tracer.resume_frames(edit self, token: Word) -> ignorable List<Word> {
  replace(edit @saved_at, @suspended.swap_remove(token) else [])
}

pub fn Tracer.swap_frames(edit self, spent: Word, given: Word) {
  left = @resume_frames(spent)
  @suspended[given] = left
}

pub fn Tracer.discard_frames(edit self, token: Word) { @suspended.swap_remove(token) }

pub fn Tracer.note_birth(edit self, token: Word, target: Address, by: Act) {
  @live[token] = Birth { target, by }
}

pub fn Tracer.note_death(edit self, token: Word, by: Act, reason: Reason) {
  birth = @live.swap_remove(token) else panic("every live token has a record")

  // Making room first keeps the deque from doubling for the sake of one more.
  if @dead.size == @max_dead_tokens { @dead.pop_front() }
  if @max_dead_tokens > 0 { @dead.push_back(Death { token, birth, by, reason }) }
}

// The marks die in order, so the oldest has to be first.
pub fn Tracer.note_deaths(edit self, marks: [Mark], by: Act, reason: Reason) {
  for mark in marks { @note_death(mark.token, by, reason) }
}

pub fn Tracer.death_of(self, token: Word) -> Death? {
  for death in @dead {
    if death.token == token { return death }
  }

  none
}
