// Runs a machine that's tracing. Each instruction goes through the same `step` as it does with
// tracing off, and the tracer is out of the machine meanwhile, so it can't affect the program.

part of machine

// Returns why it stopped, or none if it used all of its steps.
fn Machine.run_traced(edit self, edit tracer: Tracer, max_steps: Size) -> Stop? {
  for _ in 0..max_steps {
    @step_traced(edit tracer) catch stop { return stop }
  }

  none
}

// Each case looks at the machine before the instruction runs, but only tells the tracer afterward,
// since an instruction that's refused has to leave no record.
fn Machine.step_traced(edit self, edit tracer: Tracer) fails Stop {
  match @program.instructions.get(@pc) else :halt {
    :store(_, base, offset) => @trace_write(edit tracer, :store, @register(base) +% offset)
    :push(_) => @trace_write(edit tracer, :push, @register(:sp) -% 1)
    :call(_) | :call_computed(_, _) => {
      @trace_write(edit tracer, :call, @register(:sp) -% 1)
      tracer.enter_frame(@register(:sp))
    }
    :ret | :unwind(_) => {
      @advance()
      tracer.leave_frames(@stack.frames.size)
    }
    :swap_stack(token) => {
      spent = @register(token)
      @advance()
      tracer.swap_frames(spent, @register(token))
    }
    :end_stack(token) => {
      spent = @register(token)
      @advance()
      tracer.resume_frames(spent)
    }
    :discard_stack(token) => {
      @advance()
      tracer.discard_frames(@register(token))
    }
    else => @advance()
  }
}

fn Machine.trace_write(edit self, edit tracer: Tracer, kind: CulpritKind, address: Word)
    fails Stop {
  by = @next_act(kind)
  @advance()
  tracer.note_write(address, @memory[address], by)
}

// `step` is inline, so this keeps it from being copied into each case.
fn Machine.advance(edit self) fails Stop { _ = @step(@pc) }

// Describes the instruction that's about to run.
fn Machine.next_act(self, kind: CulpritKind) -> Act {
  Act {
    kind,
    pc: @pc,
    step: @steps,
    stack: @stack.number,
    frames: copy @stack.frames.last_items(max_calls),
    depth: @stack.frames.size,
  }
}
