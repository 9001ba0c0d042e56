// What a violation has to say about the machine that was refused. These are about addresses, tokens
// and labels. The names of sites are only tested.

part of machine

spec fn Machine.is_explained_by(self, violation: Violation) -> Bool {
  opaque
  (violation.at.address, violation.step, violation.stack) == (@pc, @steps, @stack.number)
    and @has_calls(violation.calls)
    and @has_history(violation.history)
    and @gives_reason(violation)
    and @gives_cause(violation)
}

// Whether these are the calls in progress, with the innermost first.
spec fn Machine.has_calls(self, calls: [Call]) -> Bool {
  calls.size == @stack.frames.size and every i, call in calls {
    frame = @stack.frames[calls.size - 1 - i]
    call.from.address == frame.return_to - 1 and call.to.address == frame.callee
  }
}

// Whether these are the events that the machine remembers, with the oldest first.
spec fn Machine.has_history(self, events: [Event]) -> Bool {
  entries = @recent.remembered()
  events.size == entries.size and every i, event in events {
    entry = entries[i]
    (event.step, event.stack, event.action) == (entry.step, entry.stack, entry.action)
      and (event.from.address, event.to.address) == (entry.from, entry.to)
      and (event.token else 0) == entry.token
  }
}

// What an instruction has to note down, for a later violation to be right.
spec fn keeps_records(before: Machine, after: Machine) -> Bool {
  opaque
  after.steps == before.steps + 1
    and after.restarted_at == before.restarted_at
    and records_history(before, after)
    and numbers_stacks(before, after)
}

// Each call, return, computed jump and use of a token is added to the history, and nothing else is.
spec fn records_history(before: Machine, after: Machine) -> Bool {
  match before.next_instruction() {
    :call(_) | :call_computed(_, _) => records(before, after, :call, after.pc, 0)
    :ret => records(before, after, :ret, after.pc, 0)
    :jump_computed(_, _) => records(before, after, :jump_computed, after.pc, 0)
    :mark(into, handler) => records(before, after, :mark, handler, after.value(into))
    :drop_mark(token) => {
      dropped = before.stack.marks.get(after.stack.marks.size) else return false
      records(before, after, :drop_mark, dropped.handler, before.value(token))
    }
    :unwind(token) => records(before, after, :unwind, after.pc, before.value(token))
    :new_stack(into, _, _, _) => {
      made = after.parking.stack_for(after.value(into)) else return false
      records(before, after, :new_stack, made.pc, after.value(into))
    }
    :swap_stack(token) => records(before, after, :swap_stack, after.pc, before.value(token))
    :end_stack(token) => records(before, after, :end_stack, after.pc, before.value(token))
    :discard_stack(token) => {
      discarded = before.parking.stack_for(before.value(token)) else return false
      records(before, after, :discard_stack, discarded.pc, before.value(token))
    }
    else => identical(after.recent, before.recent)
  }
}

spec fn records(before: Machine, after: Machine, action: Action, to: Address, token: Word) -> Bool {
  entry = Entry {
    step: before.steps,
    stack: before.stack.number,
    action,
    from: before.pc,
    to,
    token,
  }

  after.recent.follows(before.recent, entry)
}

// Stacks are numbered as they're made, and keep their numbers.
spec fn numbers_stacks(before: Machine, after: Machine) -> Bool {
  match before.next_instruction() {
    :new_stack(into, _, _, _) => {
      after.parking.stack_for(after.value(into))?.stack.number == before.next_stack
        and after.next_stack == before.next_stack + 1
    }
    :swap_stack(_) | :end_stack(_) => after.next_stack == before.next_stack
    else => after.stack.number == before.stack.number and after.next_stack == before.next_stack
  }
}

spec fn Machine.gives_reason(self, violation: Violation) -> Bool {
  if @pc >= @program.instructions.size {
    return violation.kind == :end_of_code
      and violation.expected == :instruction
      and violation.actual is :code(site)
      and site.address == @pc
  }

  // The limit is only blamed when nothing else is wrong.
  if @may_step_ignoring_limit() {
    return violation.kind == :protected_full
      and violation.expected == :at_most(@protected_limit)
      and violation.actual is :too_many(what)
      and @overfilled() == what
  }

  match @next_instruction() {
    :load(_, base, offset) | :store(_, base, offset) => {
      @explains_address(violation, @value(base) +% offset)
    }
    :push(_) | :call(_) => @explains_address(violation, @value(:sp) -% 1)
    :pop(_) => @explains_address(violation, @value(:sp))
    :ret => @explains_return(violation)
    :call_computed(target, label) if @is_landing(@value(target), label) => {
      @explains_address(violation, @value(:sp) -% 1)
    }
    :call_computed(target, label) | :jump_computed(target, label) => {
      @explains_landing(violation, @value(target), label)
    }
    :new_stack(_, entry, _, label) => @explains_landing(violation, @value(entry), label)
    :drop_mark(token) | :unwind(token) => @explains_mark(violation, @value(token))
    :swap_stack(token) | :end_stack(token) | :discard_stack(token) => {
      @explains_resume(violation, @value(token))
    }
    else => false
  }
}

spec fn Machine.explains_address(self, violation: Violation, address: Word) -> Bool {
  violation.kind == :bad_address
    and violation.expected == :memory(@memory.size)
    and violation.actual == :outside_memory(address)
}

// The protected copy is what was expected, and the ordinary copy is the actual target.
spec fn Machine.explains_return(self, violation: Violation) -> Bool {
  has_actual = match @memory.get(@value(:sp)) {
    some(address) => violation.actual is :code(site) and site.address == address
    none => violation.actual == :outside_memory(@value(:sp))
  }

  has_actual and match @stack.frames.last() {
    some(frame) => {
      violation.kind == :return_mismatch
        and violation.expected is :code(site)
        and site.address == frame.return_to
    }
    none => violation.kind == :return_without_call and violation.expected == :no_return
  }
}

spec fn Machine.explains_landing(self, violation: Violation, target: Word, label: Label) -> Bool {
  has_actual = match @program.instructions.get(target) {
    some(:landing(found)) => {
      violation.actual is :landing(site, name) and site.address == target and @names(found, name)
    }
    else => violation.actual is :code(site) and site.address == target
  }

  has_actual
    and violation.kind == :bad_landing
    and violation.expected is :landing(name)
    and @names(label, name)
}

spec fn Machine.names(self, label: Label, name: Str) -> Bool {
  label < @program.labels.size and @program.labels[label] == name
}

// It lists the running stack's marks, with the newest first.
spec fn Machine.explains_mark(self, violation: Violation, token: Word) -> Bool {
  :marks(listed) = violation.expected else return false
  kind: Kind = if @mark_has_ended(token) {
    :expired_mark
  } else if mark_was_given(token, @next_mark) {
    :foreign_mark
  } else {
    :not_a_token
  }

  violation.kind == kind
    and @describes_word(token, violation.actual)
    and listed.size == @stack.marks.size
    and every i, waiting in listed {
      mark = @stack.marks[listed.size - 1 - i]
      waiting.token == mark.token and waiting.target.address == mark.handler
    }
}

// It lists the tokens that would have worked, and no others.
spec fn Machine.explains_resume(self, violation: Violation, token: Word) -> Bool {
  :suspended_stacks(listed) = violation.expected else return false
  kind: Kind = if @parking.is_spent(token) { :spent_token } else { :not_a_token }
  violation.kind == kind
    and @describes_word(token, violation.actual)
    and every waiting in listed {
      @parking.stack_for(waiting.token)?.pc == waiting.target.address
    }
    and every live: Word {
      if @parking.stack_for(live) is not none { listed.any(waiting => waiting.token == live) }
    }
}

// A refused word is called a token just when the machine has given it out.
spec fn Machine.describes_word(self, word: Word, actual: Actual) -> Bool {
  if not @has_given(word) { return actual == :never_a_token(word) }
  actual is :token(refused, target) and refused == word and @knows_target(word, target)
}

// A refused token that's still live, whatever its kind or stack, is given with where it leads. A
// dead one's target comes from the tracer, or else from the latest event that has the token.
spec fn Machine.knows_target(self, token: Word, target: Site?) -> Bool {
  if @is_live(token) {
    return target is some(site) and @leads_to(token, site.address)
  }

  if @tracer is some(tracer) and tracer.dead.find(token) is some(death) {
    return target is some(site) and site.address == death.birth.target
  }

  entries = @recent.remembered()
  site = target else return every entry in entries { entry.token != token }
  any i in 0..entries.size {
    (entries[i].token, entries[i].to) == (token, site.address)
      and every later in i + 1..entries.size { entries[later].token != token }
  }
}

// Whether this is why the next instruction can't run. `step` passes it to `outcome_of`.
spec fn Machine.is_stopped_by(self, stop: Stop) -> Bool {
  if @may_step_ignoring_limit() { return stop is :full(what) and @overfilled() == what }
  stop == match @next_instruction() {
    :load(_, base, offset) | :store(_, base, offset) => Stop.bad_address(@value(base) +% offset)
    :push(_) | :call(_) => Stop.bad_address(@value(:sp) -% 1)
    :pop(_) => Stop.bad_address(@value(:sp))
    :ret => Stop.bad_return
    :call_computed(target, label) if @is_landing(@value(target), label) => {
      Stop.bad_address(@value(:sp) -% 1)
    }
    :call_computed(target, label) | :jump_computed(target, label) => {
      Stop.bad_landing(@value(target), label)
    }
    :new_stack(_, entry, _, label) => Stop.bad_landing(@value(entry), label)
    :drop_mark(token) | :unwind(token) => Stop.bad_mark(@value(token))
    :swap_stack(token) | :end_stack(token) | :discard_stack(token) => Stop.bad_resume(@value(token))
    else => if @is_at_halt() { Stop.halt } else { Stop.end_of_code }
  }
}
