// Runs a machine that's tracing. Each instruction goes through the same `step` as it does with
// tracing off, and the tracer is out of the machine meanwhile, so it can't affect the program.

part of machine

fn Machine.run_traced(edit self, max_steps: Size) -> Outcome {
  var tracer = @tracer.take() else panic("the machine is tracing")
  for _ in 0..max_steps {
    @step_traced(edit tracer) catch stop {
      @tracer = tracer
      return @outcome_of(stop)
    }
  }

  @tracer = tracer
  :out_of_steps
}

// Each case looks at the machine before the instruction runs, but only tells the tracer afterward,
// since an instruction that's refused has to leave no record.
fn Machine.step_traced(edit self, edit tracer: Tracer) fails Stop {
  match @program.instructions.get(@pc) else :halt {
    :store(_, base, offset) => @trace_write(edit tracer, :store, @register(base) +% offset)
    :push(_) => @trace_write(edit tracer, :push, @register(:sp) -% 1)
    :call(_) | :call_computed(_, _) => {
      @trace_write(edit tracer, :call, @register(:sp) -% 1)
      tracer.enter_frame(@register(:sp))
    }
    :ret => @trace_ret(edit tracer)
    :mark(into, handler) => @trace_birth(edit tracer, :mark, into, handler)
    :drop_mark(token) => @trace_mark_use(edit tracer, :drop_mark, @register(token), :dropped)
    :unwind(token) => @trace_mark_use(edit tracer, :unwind, @register(token), :used)
    :new_stack(into, entry, _, _) => @trace_birth(edit tracer, :new_stack, into, @register(entry))
    :swap_stack(token) => @trace_swap_stack(edit tracer, token)
    :end_stack(token) => @trace_end_stack(edit tracer, @register(token))
    :discard_stack(token) => @trace_discard_stack(edit tracer, @register(token))
    else => @advance()
  }
}

fn Machine.trace_write(edit self, edit tracer: Tracer, kind: CulpritKind, address: Word)
    fails Stop {
  by = @next_act(kind)
  @advance()
  tracer.note_write(address, @memory[address], by)
}

fn Machine.trace_ret(edit self, edit tracer: Tracer) fails Stop {
  by = @next_act(:ret)
  marks = @stack.innermost_marks()
  @advance()
  tracer.note_deaths(marks, by, :frame_returned)
  tracer.leave_frames(@stack.frames.size)
}

fn Machine.trace_birth(
  edit self,
  edit tracer: Tracer,
  kind: CulpritKind,
  into: Register,
  target: Word,
) fails Stop {
  by = @next_act(kind)
  @advance()
  tracer.note_birth(@register(into), target, by)
}

fn Machine.trace_mark_use(
  edit self,
  edit tracer: Tracer,
  kind: CulpritKind,
  token: Word,
  reason: Reason,
) fails Stop {
  by = @next_act(kind)
  later_marks = @stack.marks_after(token)
  @advance()
  tracer.note_death(token, by, reason)
  tracer.note_deaths(later_marks, by, :earlier_mark)
  tracer.leave_frames(@stack.frames.size)
}

fn Machine.trace_swap_stack(edit self, edit tracer: Tracer, register: Register) fails Stop {
  by = @next_act(:swap_stack)
  spent = @register(register)
  @advance()
  tracer.note_death(spent, by, :resumed)
  tracer.note_birth(@register(register), by.pc + 1, by)
  tracer.swap_frames(spent, @register(register))
}

fn Machine.trace_end_stack(edit self, edit tracer: Tracer, token: Word) fails Stop {
  by = @next_act(:end_stack)
  marks = copy @stack.marks
  @advance()
  tracer.note_deaths(marks, by, :stack_ended)
  tracer.note_death(token, by, :resumed)
  tracer.resume_frames(token)
}

fn Machine.trace_discard_stack(edit self, edit tracer: Tracer, token: Word) fails Stop {
  by = @next_act(:discard_stack)
  marks = @parking.marks_of(token)
  @advance()
  tracer.note_deaths(marks, by, :stack_ended)
  tracer.note_death(token, by, :discarded)
  tracer.discard_frames(token)
}

// `step` is inline, so this keeps it from being copied into each case.
fn Machine.advance(edit self) fails Stop { _ = @step(@pc) }

// Describes the instruction that's about to run.
fn Machine.next_act(self, kind: CulpritKind) -> Act {
  var frames = [Frame { callee: 0, return_to: 0 }; max_calls]
  for i in 0..max_calls {
    if @stack.frames.get(@stack.frames.size - 1 - i) is some(frame) { frames[i] = frame }
  }

  Act { kind, pc: @pc, step: @steps, stack: @stack.number, frames, depth: @stack.frames.size }
}
