// The rules in NOTES.md, each as a relation between the machine before one instruction and after
// it. `Machine.step` claims them of one instruction, and `Machine.run` of all that it runs. They're
// written without the helpers that `step` uses.

part of machine

// Each state that a machine was in during a run, from the first to the last.
spec data Trace { states: List<Machine> }

// Whether the trace goes from start to end, by instructions that each keep the rules.
spec fn Trace.leads(self, start: Machine, end: Machine) -> Bool {
  @states.size > 0
    and identical(@states[0], start)
    and identical(@states[@states.size - 1], end)
    and every i in 1..@states.size {
      keeps_rules(@states[i - 1], @states[i])
        and keeps_tracing_rules(@states[i - 1], @states[i])
        and runs_as_untraced(@states[i - 1], @states[i])
    }
}

// The rules are in four groups, which `step` claims one by one to keep each proof short.
spec fn keeps_rules(before: Machine, after: Machine) -> Bool {
  before.may_step()
    and keeps_stack_rules(before, after)
    and keeps_mark_rules(before, after)
    and keeps_ordinary_rules(before, after)
    and keeps_records(before, after)
}

spec fn keeps_stack_rules(before: Machine, after: Machine) -> Bool {
  opaque
  protects_stacks(before, after)
    and calls_keep_both_copies(before, after)
    and returns_agree(before, after)
    and lands_on_labels(before, after)
    and spends_tokens(before, after)
    and keeps_other_stacks(before, after)
    and resumes_as_left(before, after)
}

// No instruction changes a protected stack, apart from those that are meant to.
spec fn protects_stacks(before: Machine, after: Machine) -> Bool {
  match before.next_instruction() {
    :call(_) | :call_computed(_, _) | :ret | :mark(_, _) | :drop_mark(_) | :unwind(_) => {
      identical(after.parking, before.parking)
    }
    :new_stack(_, _, _, _) | :discard_stack(_) => identical(after.stack, before.stack)
    :swap_stack(_) | :end_stack(_) => true  // See keeps_other_stacks and resumes_as_left.
    else => identical(after.stack, before.stack) and identical(after.parking, before.parking)
  }
}

// A call adds one frame, and both copies of its return address are that of the next instruction.
spec fn calls_keep_both_copies(before: Machine, after: Machine) -> Bool {
  if before.next_instruction() is not (:call(_) | :call_computed(_, _)) { return true }
  depth = before.stack.frames.size
  after.stack.frames.size == depth + 1
    and after.stack.frames[..depth] == before.stack.frames
    and after.stack.frames[depth] == Frame { callee: after.pc, return_to: before.pc + 1 }
    and after.memory.get(after.value(:sp)) is some(copied)
    and copied == before.pc + 1
}

// A return goes to the address that's in both copies, and ends just that frame.
spec fn returns_agree(before: Machine, after: Machine) -> Bool {
  if before.next_instruction() is not :ret { return true }
  frame = before.stack.frames.last() else return false
  after.pc == frame.return_to
    and before.memory.get(before.value(:sp)) == after.pc
    and after.stack.frames + [frame] == before.stack.frames
}

// A computed call or jump arrives at its target, which is a landing with its label. A new stack
// will start at one.
spec fn lands_on_labels(before: Machine, after: Machine) -> Bool {
  match before.next_instruction() {
    :call_computed(target, label) | :jump_computed(target, label) => {
      after.pc == before.value(target) and before.is_landing(after.pc, label)
    }
    :new_stack(into, entry, top, label) => {
      after.parking.stack_for(after.value(into)) is some(made)
        and before.is_landing(made.pc, label)
        and (made.pc, made.sp) == (before.value(entry), before.value(top))
        and made.stack.frames.size == 0
        and made.stack.marks.size == 0
    }
    else => true
  }
}

// Using a token spends it, and it wasn't spent before.
spec fn spends_tokens(before: Machine, after: Machine) -> Bool {
  match before.next_instruction() {
    :swap_stack(token) | :end_stack(token) | :discard_stack(token) => {
      not before.parking.is_spent(before.value(token))
        and after.parking.is_spent(before.value(token))
    }
    else => true
  }
}

// An instruction only touches the token that it uses and the one that it gives out, which is new.
// Every other suspended stack stays as it was, and no other token is spent or comes to life.
spec fn keeps_other_stacks(before: Machine, after: Machine) -> Bool {
  every token: Word {
    if token == given_token(before, after) {
      before.parking.stack_for(token) is none and not before.parking.is_spent(token)
    } else if token != before.offered_token() {
      identical(after.parking.stack_for(token), before.parking.stack_for(token))
        and after.parking.is_spent(token) == before.parking.is_spent(token)
    }
  }
}

// A token resumes its stack as it was left. A swap gives a token for the stack that it leaves.
spec fn resumes_as_left(before: Machine, after: Machine) -> Bool {
  (:swap_stack(token) | :end_stack(token)) = before.next_instruction() else return true
  resumed = before.parking.stack_for(before.value(token)) else return false
  if not identical(after.stack, resumed.stack) or after.pc != resumed.pc { return false }
  if token != :sp and after.value(:sp) != resumed.sp { return false }
  if before.next_instruction() is :end_stack(_) { return after.value(token) == 0 }
  left = after.parking.stack_for(after.value(token)) else return false
  left.stack.holds_same_as(before.stack)
    and left.pc == before.pc + 1
    and left.sp == before.value(:sp)
}

// What `Machine` claims of every pub method: no dead token comes back, and the program and the
// limit stay as they were. Those claims don't reach private methods, so the ones that a traced run
// goes through claim this, and `run` relies on them.
spec fn revives_nothing(before: Machine, after: Machine) -> Bool {
  identical(after.program, before.program)
    and after.protected_limit == before.protected_limit
    and every token: Word {
      (not before.mark_has_ended(token) or after.mark_has_ended(token))
        and (not before.parking.is_spent(token) or after.parking.is_spent(token))
    }
}

// No stack holds more frames or more marks than the limit, and no more stacks are suspended.
spec fn is_within_limit(running: Stack, parking: Parking, limit: Size) -> Bool {
  holds_at_most(running, limit) and parking.stack_count() <= limit and every token: Word {
    if parking.stack_for(token) is some(waiting) { holds_at_most(waiting.stack, limit) }
  }
}

spec fn holds_at_most(stack: Stack, limit: Size) -> Bool {
  stack.frames.size <= limit and stack.marks.size <= limit
}

// Whether the next instruction keeps the rules and stays within the limit, and so has to be run.
spec fn Machine.may_step(self) -> Bool { @may_step_ignoring_limit() and @overfilled() is none }

// What the next instruction would take past the limit, if anything.
spec fn Machine.overfilled(self) -> Protected? {
  match @next_instruction() {
    :call(_) | :call_computed(_, _) if @stack.frames.size + 1 > @protected_limit => :frames
    :mark(_, _) if @stack.marks.size + 1 > @protected_limit => :marks
    :new_stack(_, _, _, _) if @parking.stack_count() + 1 > @protected_limit => :suspended_stacks
    else => none
  }
}

// Whether the next instruction would run on a machine that had no limit.
spec fn Machine.may_step_ignoring_limit(self) -> Bool {
  match @next_instruction() {
    :halt => false
    :load(_, base, offset) | :store(_, base, offset) => @is_in_memory(@value(base) +% offset)
    :push(_) | :call(_) => @is_in_memory(@value(:sp) - 1)
    :pop(_) => @is_in_memory(@value(:sp))
    :ret => @stack.frames.last() is some(frame) and @memory.get(@value(:sp)) == frame.return_to
    :call_computed(target, label) => {
      @is_landing(@value(target), label) and @is_in_memory(@value(:sp) - 1)
    }
    :jump_computed(target, label) | :new_stack(_, target, _, label) => {
      @is_landing(@value(target), label)
    }
    :drop_mark(token) | :unwind(token) => @stack.has_mark(@value(token))
    :swap_stack(token) | :end_stack(token) | :discard_stack(token) => {
      @parking.stack_for(@value(token)) is not none
    }
    else => true
  }
}

// Past the end of the code nothing runs, as at a halt.
spec fn Machine.next_instruction(self) -> Instruction { @program.instructions.get(@pc) else :halt }

spec fn Machine.is_at_halt(self) -> Bool { @program.instructions.get(@pc) is some(:halt) }

spec fn Machine.value(self, register: Register) -> Word { @registers[Int(register)] }

spec fn Machine.is_in_memory(self, address: Int) -> Bool { 0 <= address < @memory.size }

spec fn Machine.is_landing(self, address: Int, label: Label) -> Bool {
  0 <= address < @program.instructions.size and @program.instructions[address] == :landing(label)
}
