// What a machine that's tracing has to note at each instruction, and how a cause is read from those
// notes, in the same form as the rules in rules.stet.

part of machine

// Tracing stays on or off, and if it's on, the notes are about the instruction that ran.
spec fn keeps_tracing_rules(before: Machine, after: Machine) -> Bool {
  opaque
  was = before.tracer else return after.tracer is none
  after.tracer is some(now) and keeps_notes(before.untraced(), after.untraced(), was, now)
}

spec fn Machine.untraced(self) -> Machine { Machine { ..self, tracer: none } }

// With tracing on or off, an instruction does exactly what it does with tracing off.
spec fn runs_as_untraced(before: Machine, after: Machine) -> Bool {
  opaque
  identical(after.untraced(), stepped(before.untraced()))
}

// Only claims call this. It isn't a spec function, since it has to run the real `step`.
fn stepped(machine: Machine) -> Machine {
  proved require machine.tracer is none

  var next = copy machine
  _ = next.step(next.pc) catch _ { 0 }
  next
}

spec fn keeps_notes(before: Machine, after: Machine, was: Tracer, now: Tracer) -> Bool {
  now.dead.capacity() == was.dead.capacity()
    and notes_writes(before, after, was, now)
    and notes_frames(before, after, was, now)
    and notes_births(before, after, was, now)
    and notes_deaths(before, was, now)
}

// A store, a push or a call becomes the writer of its word, and no other word's writer changes.
spec fn notes_writes(before: Machine, after: Machine, was: Tracer, now: Tracer) -> Bool {
  written: Int? = match before.next_instruction() {
    :store(_, base, offset) => before.value(base) +% offset
    :push(_) | :call(_) | :call_computed(_, _) => after.value(:sp)
    else => none
  }

  every address: Word {
    if address == written {
      now.writes.get(address) is some(write)
        and before.is_about_to(write.by)
        and after.memory.get(address) == write.value
    } else {
      identical(now.writes.get(address), was.writes.get(address))
    }
  }
}

// A call notes where it saved its return address, and that stays with its frame.
spec fn notes_frames(before: Machine, after: Machine, was: Tracer, now: Tracer) -> Bool {
  running = match before.next_instruction() {
    :call(_) | :call_computed(_, _) => now.saved_at == was.saved_at + [after.value(:sp)]
    :swap_stack(token) | :end_stack(token) => now.saved_at == was.saved_by(before.value(token))
    else => now.saved_at.is_prefix_of(was.saved_at) and now.saved_at.size == after.stack.frames.size
  }

  running and every token: Word {
    if before.next_instruction() is :swap_stack(into) and token == after.value(into) {
      now.saved_by(token) == was.saved_at
    } else if before.ending_of(token) is none {
      now.saved_by(token) == was.saved_by(token)
    } else {
      now.saved_by(token).size == 0
    }
  }
}

// A token is noted with the instruction that gave it out, and keeps that note for as long as it
// lives.
spec fn notes_births(before: Machine, after: Machine, was: Tracer, now: Tracer) -> Bool {
  every token: Word {
    if token == given_token(before, after) {
      now.live.get(token) is some(birth)
        and before.is_about_to(birth.by)
        and after.leads_to(token, birth.target)
    } else if before.ending_of(token) is none {
      identical(now.live.get(token), was.live.get(token))
    } else {
      not now.live.has(token)
    }
  }
}

// A death is only noted by the instruction that ends that token, and is never changed afterward.
spec fn notes_deaths(before: Machine, was: Tracer, now: Tracer) -> Bool {
  every death: Death {
    if now.dead.has(death) and not was.dead.has(death) {
      death.fate is :ended(by, reason)
        and before.is_about_to(by)
        and before.ending_of(death.token) == reason
        and identical(was.live.get(death.token), some(death.birth))
    }
  }
}

// A restart keeps the choice of tracing and each word's writer. It's only blamed for the tokens
// that were live.
spec fn notes_restart(before: Tracer?, after: Tracer?) -> Bool {
  was = before else return after is none
  now = after else return false
  now.dead.capacity() == was.dead.capacity()
    and identical(now.writes, was.writes)
    and every death: Death {
      if now.dead.has(death) and not was.dead.has(death) {
        death.fate is :restarted and identical(was.live.get(death.token), some(death.birth))
      }
    }
}

// Whether this describes the next instruction, and the innermost 8 calls in progress.
spec fn Machine.is_about_to(self, act: Act) -> Bool { act.kind == @next_kind() and @is_at(act) }

spec fn Machine.is_at(self, act: Act) -> Bool {
  opaque
  (act.pc, act.step, act.stack, act.depth) == (@pc, @steps, @stack.number, @stack.frames.size)
    and every i in 0..min(act.depth, 8) { act.frames[i] == @stack.frames[act.depth - 1 - i] }
}

spec fn Machine.next_kind(self) -> CulpritKind? {
  match @next_instruction() {
    :store(_, _, _) => :store
    :push(_) => :push
    :call(_) | :call_computed(_, _) => :call
    :ret => :ret
    :mark(_, _) => :mark
    :drop_mark(_) => :drop_mark
    :unwind(_) => :unwind
    :new_stack(_, _, _, _) => :new_stack
    :swap_stack(_) => :swap_stack
    :end_stack(_) => :end_stack
    :discard_stack(_) => :discard_stack
    else => none
  }
}

// The tracer has a note for each live token and each frame, and for no other.
spec fn is_up_to_date(tracer: Tracer, running: Stack, parking: Parking) -> Bool {
  opaque
  tracer.saved_at.size == running.frames.size and every token: Word {
    waiting = parking.stack_for(token)
    tracer.saved_by(token).size == (waiting?.stack.frames.size else 0)
      and tracer.live.has(token)
        == (running.has_mark(token) or parking.has_mark(token) or waiting is not none)
  }
}

// Only a return_mismatch and a refused token have a cause, and only with tracing on.
spec fn Machine.gives_cause(self, violation: Violation) -> Bool {
  tracer = @tracer else return violation.cause is none
  if violation.kind == :return_mismatch {
    violation.cause is some(cause) and @is_return_cause(tracer, cause)
  } else if violation.actual is :token(token, _) {
    violation.cause is some(cause) and @is_token_cause(tracer, token, cause)
  } else {
    violation.cause is none
  }
}

spec fn Machine.is_return_cause(self, tracer: Tracer, cause: Cause) -> Bool {
  opaque
  (:overwritten(bad_return) | :sp_moved(bad_return)) = cause else return false
  bad_return.sp == @value(:sp)
    and bad_return.saved_at == tracer.saved_at.last()
    and (cause is :overwritten(_)) == (bad_return.sp == bad_return.saved_at)
    and @is_writer(tracer, bad_return.sp, bad_return.writer)
}

spec fn Machine.is_writer(self, tracer: Tracer, address: Word, writer: Writer?) -> Bool {
  word = @memory.get(address) else return writer is none
  last = tracer.writes.get(address)
  match writer {
    some(:instruction(culprit)) =>
      last is some(write) and write.value == word and @shows(culprit, write.by)
    some(:host) => word != (last?.value else 0)
    some(:never_written) => last is none and word == 0
    none => false
  }
}

// A token is said to have ended just when it has, and is only forgotten once it's dead.
spec fn Machine.is_token_cause(self, tracer: Tracer, token: Word, cause: Cause) -> Bool {
  opaque
  match cause {
    :token(BadToken { made, ended: none }) => {
      @is_live(token) and tracer.live.get(token) is some(birth) and @shows(made, birth.by)
    }
    :token(BadToken { made, ended: some(ending) }) => {
      not @is_live(token)
        and tracer.dead.find(token) is some(death)
        and @shows(made, death.birth.by)
        and death.fate is :ended(by, reason)
        and @shows(ending.by, by)
        and ending.reason == reason
    }
    :restarted(made) => {
      not @is_live(token)
        and tracer.dead.find(token) is some(death)
        and @shows(made, death.birth.by)
        and death.fate is :restarted
    }
    :forgotten => not @is_live(token) and tracer.dead.find(token) is none
    else => false
  }
}

spec fn Machine.shows(self, culprit: Culprit, act: Act) -> Bool {
  opaque
  (culprit.kind, culprit.at.address, culprit.step) == (act.kind, act.pc, act.step)
    and (culprit.stack, culprit.depth) == (act.stack, act.depth)
    and culprit.before_restart == (act.step < @restarted_at)
    and culprit.calls.size == min(act.depth, 8)
    and every i, call in culprit.calls {
      call.from.address == act.frames[i].return_to - 1 and call.to.address == act.frames[i].callee
    }
}

// `Machine` claims that its tracer is up to date, but `step_traced` only says what one instruction
// adds to the notes. This gets from the one to the other, each time around `run_traced`'s loop.
proof fn stays_up_to_date(before: Machine, after: Machine, was: Tracer, now: Tracer) {
  require keeps_rules(before, after), keeps_notes(before, after, was, now)
  require is_up_to_date(was, before.stack, before.parking)

  claim is_up_to_date(now, after.stack, after.parking)

  prove every token: Word { now.live.has(token) == after.is_live(token) } by {
    only_endings_end_tokens(before, after, token)
  }
}

// An instruction runs with the tracer taken out of the machine, but `run` claims the rules of
// states that have it in. No rule reads the tracer, so what holds without it holds with it.
proof fn rules_ignore_tracing(before: Machine, after: Machine) {
  require keeps_rules(before.untraced(), after.untraced())

  claim keeps_rules(before, after)
}
