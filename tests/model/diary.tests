// The model's account of tracing. It finds a cause by searching a log of every operation.

import shadowcore { BadReturn, BadToken, Call, Cause, Culprit, CulpritKind, Ending, Program }
import shadowcore { Reason, Tracing, Violation, Writer }
import ./model { Model }
import ./puppet { Operation, address }

// An operation that ran, with the address and value that it wrote, the token that it made and where
// that leads.
pub data Logged { culprit: Culprit, wrote: (Int, Int)?, made: (Int, Int)? }

// A token that a restart ended has no ending.
pub data ModelDeath { token: Int, ending: Ending? }

pub data Diary { operations: List<Logged> = [], deaths: List<ModelDeath> = [] }

// Logs an operation, by what it changed in the model.
pub fn Diary.note(edit self, before: Model, after: Model, culprit: Culprit, r0: Int) {
  wrote = address_written(before, culprit.kind, r0).map(at => (at, after.memory[at]))
  @operations.push(Logged { culprit, wrote, made: birth_between(before, after) })
  for (token, reason) in deaths_between(before, after, culprit.kind, r0) {
    @deaths.push(ModelDeath { token, ending: Ending { by: culprit, reason } })
  }
}

// Describes an operation that's about to run, unless it's one that no cause could name.
pub fn culprit_of(model: Model, program: Program, operation: Operation, step: Int) -> Culprit? {
  kind: CulpritKind = match operation {
    :jump_computed => return none
    :call_computed => :call
    :other_mark => :mark
    else => CulpritKind.from_name(operation.name) else panic("no {operation.name}")
  }

  calls = model.stacks[model.running].frames[1..].reversed().map(frame => {
    Call { from: program.site(frame.return_to - 1), to: program.site(frame.callee) }
  })

  Culprit {
    kind,
    at: program.site(address(program, operation.name) + 1),
    step,
    stack: model.running - model.first_stack,
    calls: copy calls.first_items(8),
    depth: calls.size,
  }
}

fn address_written(before: Model, kind: CulpritKind, r0: Int) -> Int? {
  match kind {
    :store => r0
    :push | :call => before.stacks[before.running].sp - 1
    else => none
  }
}

// Returns the token that an operation made, and where it leads.
fn birth_between(before: Model, after: Model) -> (Int, Int)? {
  token = if after.marks.size > before.marks.size {
    try after.marks.keys().last()
  } else {
    try after.resumes.keys().get(before.resumes.size)
  }

  (token, after.live_target(token) else panic("a new token is live"))
}

// Returns the tokens that an operation ended and why, in the order that they died.
fn deaths_between(before: Model, after: Model, kind: CulpritKind, r0: Int) -> List<(Int, Reason)> {
  var ended = List<(Int, Reason)>()
  for token, mark in before.marks {
    if not before.is_live(mark) or after.is_live(after.marks[token]) { continue }
    reason: Reason = match kind {
      :ret => :frame_returned
      :end_stack | :discard_stack => :stack_ended
      :unwind if token == r0 => :used
      :drop_mark if token == r0 => :dropped
      else => :earlier_mark
    }

    ended.push((token, reason))
  }

  for token, resume in before.resumes {
    if resume.is_used or not after.resumes[token].is_used { continue }
    ended.push((token, if kind == :discard_stack { :discarded } else { :resumed }))
  }

  ended
}

// Every live token dies, and all that's logged is now from before the latest restart.
pub fn Diary.note_restart(edit self, before: Model) {
  for token in before.tokens() {
    if before.live_target(token) is not none { @deaths.push(ModelDeath { token, ending: none }) }
  }

  for edit logged in @operations { logged.culprit.before_restart = true }
  for edit death in @deaths {
    if edit death.ending is some(ending) { ending.by.before_restart = true }
  }
}

fn Diary.writer(self, model: Model, at: Int) -> Writer? {
  word = try model.memory.get(at)
  last = @operations.last_where(logged => logged.wrote?.0 == at) else {
    return if word == 0 { :never_written } else { :host }
  }

  if last.wrote?.1 == word { :instruction(last.culprit) } else { :host }
}

fn Diary.return_cause(self, model: Model) -> Cause {
  stack = model.stacks[model.running]
  saved_at = stack.frames[stack.frames.size - 1].saved_at
  bad_return = BadReturn { sp: stack.sp, saved_at, writer: @writer(model, stack.sp) }
  if stack.sp == saved_at { :overwritten(bad_return) } else { :sp_moved(bad_return) }
}

// Returns the violation that a machine that's tracing should give, from that of one that isn't.
pub fn Diary.with_cause(
  self,
  model: Model,
  violation: Violation,
  program: Program,
  tracing: Tracing,
) -> Violation {
  if violation.kind == :return_mismatch {
    return Violation { ..violation, cause: @return_cause(model) }
  }

  :token(token, _) = violation.actual else return violation
  death = @deaths.last_items(tracing.max_dead_tokens).first_where(each => each.token == token)
  if death is none and model.live_target(token) is none {
    return Violation { ..violation, cause: :forgotten }
  }

  maker = @operations.first_where(logged => logged.made?.0 == token) else panic("nothing made it")
  Violation {
    ..violation,
    actual: :token(token, maker.made.map(((_, target)) => program.site(target))),
    cause: if death is some(dead) and dead.ending is none {
      :restarted(maker.culprit)
    } else {
      :token(BadToken { made: maker.culprit, ended: death?.ending })
    },
  }
}
