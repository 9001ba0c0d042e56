// Runs a machine that's tracing. Each instruction goes through the same `step` as it does with
// tracing off, and the tracer is out of the machine meanwhile, so it can't affect the program.

part of machine

fn Machine.run_traced(edit self, max_steps: Size) -> Outcome {
  proved require @tracer is not none

  claim any trace: Trace { trace.leads(old self, self) }
  claim match result {
    :out_of_steps => @steps - old @steps == max_steps
    :halted => @steps - old @steps < max_steps and @is_at_halt()
    :violation(_) => @steps - old @steps < max_steps and not @is_at_halt() and not @may_step()
  }

  claim if result is :violation(violation) { @is_explained_by(violation) }
  claim revives_nothing(old self, self)

  spec var trace = Trace { states: [self] }
  var tracer = @tracer.take() else panic("the machine is tracing")
  for done in 0..max_steps {
    // This is why each lookup in the tracer finds its note.
    invariant @tracer is none and is_up_to_date(tracer, @stack, @parking)
    invariant @steps == old @steps + done and revives_nothing(old self, self)
    invariant trace.leads(old self, Machine { ..self, tracer })

    spec was = tracer
    spec before = Machine { ..self, tracer }
    @step_traced(edit tracer) catch stop {
      @tracer = tracer
      return @outcome_of(stop)
    }

    proof stays_up_to_date(before.untraced(), self, was, tracer)
    spec after = Machine { ..self, tracer }
    proof rules_ignore_tracing(before, after)
    spec trace = Trace { states: trace.states + [after] }
  }

  @tracer = tracer
  :out_of_steps
}

// Each case looks at the machine before the instruction runs, but only tells the tracer afterward,
// since an instruction that's refused has to leave no record.
fn Machine.step_traced(edit self, edit tracer: Tracer) fails Stop {
  proved require @tracer is none and is_up_to_date(tracer, @stack, @parking)

  claim if fails stop { (old self).is_stopped_by(stop) }
  claim if fails { identical((self, tracer), old (self, tracer)) }
  claim if succeeds { keeps_rules(old self, self) and @tracer is none }
  claim revives_nothing(old self, self) and identical(self, stepped(old self))

  // These make up `keeps_notes`, and are claimed one by one to keep each proof short.
  claim tracer.dead.capacity() == old tracer.dead.capacity()
  claim if succeeds { notes_writes(old self, self, old tracer, tracer) }
  claim if succeeds { notes_frames(old self, self, old tracer, tracer) }
  claim if succeeds { notes_births(old self, self, old tracer, tracer) }
  claim if succeeds { notes_deaths(old self, old tracer, tracer) }

  match @program.instructions.get(@pc) else :halt {
    :store(_, base, offset) => @trace_write(edit tracer, :store, @register(base) +% offset)
    :push(_) => @trace_write(edit tracer, :push, @register(:sp) -% 1)
    :call(_) | :call_computed(_, _) => @trace_call(edit tracer)
    :ret => @trace_ret(edit tracer)
    :mark(into, handler) => @trace_birth(edit tracer, :mark, into, handler)
    :drop_mark(token) => @trace_mark_use(edit tracer, :drop_mark, @register(token), :dropped)
    :unwind(token) => @trace_mark_use(edit tracer, :unwind, @register(token), :used)
    :new_stack(into, entry, _, _) => @trace_birth(edit tracer, :new_stack, into, @register(entry))
    :swap_stack(token) => @trace_swap_stack(edit tracer, token)
    :end_stack(token) => @trace_end_stack(edit tracer, @register(token))
    :discard_stack(token) => @trace_discard_stack(edit tracer, @register(token))
    else => @advance()
  }
}

inline fn Machine.trace_write(edit self, edit tracer: Tracer, kind: CulpritKind, address: Word)
    fails Stop {
  by = @next_act(kind)
  @advance()
  tracer.note_write(address, @memory[address], by)
}

inline fn Machine.trace_call(edit self, edit tracer: Tracer) fails Stop {
  saved_at = @register(:sp) -% 1
  @trace_write(edit tracer, :call, saved_at)
  tracer.enter_frame(saved_at)
}

inline fn Machine.trace_ret(edit self, edit tracer: Tracer) fails Stop {
  by = @next_act(:ret)
  marks = @stack.innermost_marks()
  @advance()
  tracer.note_deaths(marks, :ended(by, :frame_returned))
  tracer.leave_frames(@stack.frames.size)
}

inline fn Machine.trace_birth(
  edit self,
  edit tracer: Tracer,
  kind: CulpritKind,
  into: Register,
  target: Word,
) fails Stop {
  by = @next_act(kind)
  @advance()
  tracer.note_birth(@register(into), target, by)
}

inline fn Machine.trace_mark_use(
  edit self,
  edit tracer: Tracer,
  kind: CulpritKind,
  token: Word,
  reason: Reason,
) fails Stop {
  by = @next_act(kind)
  later_marks = @stack.marks_after(token)
  @advance()
  tracer.note_death(token, :ended(by, reason))
  tracer.note_deaths(later_marks, :ended(by, :earlier_mark))
  tracer.leave_frames(@stack.frames.size)
}

inline fn Machine.trace_swap_stack(edit self, edit tracer: Tracer, register: Register) fails Stop {
  by = @next_act(:swap_stack)
  spent = @register(register)
  peak = @stack.peak
  @advance()
  given = @register(register)

  // If the swap trimmed the stack that it left, the notes for that stack are trimmed too.
  if @parking.find(given) is some(left) and left.stack.peak < peak { tracer.trim_frames() }
  tracer.note_death(spent, :ended(by, :resumed))
  tracer.note_birth(given, by.pc + 1, by)
  tracer.swap_frames(spent, given)
}

inline fn Machine.trace_end_stack(edit self, edit tracer: Tracer, token: Word) fails Stop {
  by = @next_act(:end_stack)
  marks = copy @stack.marks
  @advance()
  tracer.note_deaths(marks, :ended(by, :stack_ended))
  tracer.note_death(token, :ended(by, :resumed))
  tracer.resume_frames(token)
}

inline fn Machine.trace_discard_stack(edit self, edit tracer: Tracer, token: Word) fails Stop {
  by = @next_act(:discard_stack)
  marks: List<Mark> = @parking.find(token)?.stack.marks else []
  @advance()
  tracer.note_deaths(marks, :ended(by, :stack_ended))
  tracer.note_death(token, :ended(by, :discarded))
  tracer.discard_frames(token)
}

// `step` is inline, so this keeps it from being copied into each case.
fn Machine.advance(edit self) fails Stop {
  proved require @tracer is none

  claim if fails stop { (old self).is_stopped_by(stop) }
  claim if fails { identical(self, old self) }
  claim if succeeds { keeps_rules(old self, self) and @tracer is none }
  claim revives_nothing(old self, self) and identical(self, stepped(old self))

  _ = @step(@pc)
}

// Describes the instruction that's about to run.
fn Machine.next_act(self, kind: CulpritKind) -> Act {
  claim result.kind == kind and @is_at(result)

  var frames = [Frame { callee: 0, return_to: 0 }; max_calls]
  for i in 0..max_calls {
    if @stack.frames.get(@stack.frames.size - 1 - i) is some(frame) { frames[i] = frame }
  }

  Act { kind, pc: @pc, step: @steps, stack: @stack.number, frames, depth: @stack.frames.size }
}
