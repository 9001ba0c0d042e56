// Turns a refused instruction into a Violation. The instruction changed nothing, so the machine's
// state is still the one that it was refused in.

part of machine

fn Machine.outcome_of(self, stop: Stop) -> Outcome {
  proved require @is_stopped_by(stop)

  claim match result {
    :halted => stop == :halt
    :out_of_steps => false
    :violation(violation) => stop != :halt and @is_explained_by(violation)
  }

  match stop {
    :halt => :halted
    :bad_address(address) => @refusal(:bad_address, :memory(@memory.size), :outside_memory(address))
    :end_of_code => @refusal(:end_of_code, :instruction, :code(@program.site(@pc)))
    :bad_return => @refused_return()
    :bad_landing(target, label) => @refused_landing(target, label)
    :bad_mark(token) => @refused_mark(token)
    :bad_resume(token) => @refused_resume(token)
    :full(what) => @refusal(:protected_full, :at_most(@protected_limit), :too_many(what))
  }
}

fn Machine.refused_return(self) -> Outcome {
  actual: Actual = match @memory.get(@register(:sp)) {
    some(address) => :code(@program.site(address))
    none => :outside_memory(@register(:sp))
  }

  match @stack.frames.last() {
    some(frame) => {
      @refusal(:return_mismatch, :code(@program.site(frame.return_to)), actual, @return_cause())
    }
    none => @refusal(:return_without_call, :no_return, actual)
  }
}

fn Machine.return_cause(self) -> Cause? {
  proved require not @stack.frames.is_empty()

  claim (result is none) == (@tracer is none)
  claim if @tracer is some(tracer) and result is some(cause) { @is_return_cause(tracer, cause) }

  tracer = try @tracer
  sp = @register(:sp)
  saved_at = tracer.saved_at[@stack.frames.size - 1]
  bad_return = BadReturn { sp, saved_at, writer: @writer_of(tracer, sp) }
  if sp == saved_at { :overwritten(bad_return) } else { :sp_moved(bad_return) }
}

// The host's changes aren't seen as they're made, so they're known by a value that nothing wrote.
fn Machine.writer_of(self, tracer: Tracer, address: Word) -> Writer? {
  word = try @memory.get(address)
  write = tracer.writes.get(address) else return if word == 0 { :never_written } else { :host }
  if write.value == word { :instruction(@culprit(write.by)) } else { :host }
}

fn Machine.culprit(self, act: Act) -> Culprit {
  claim @shows(result, act)

  Culprit {
    kind: act.kind,
    at: @program.site(act.pc),
    step: act.step,
    stack: act.stack,
    calls: act.frames.first_items(act.depth).map(frame => @call_of(frame)),
    depth: act.depth,
    before_restart: act.step < @restarted_at,
  }
}

fn Machine.refused_landing(self, target: Word, label: Label) -> Outcome {
  site = @program.site(target)
  actual: Actual = match @program.instructions.get(target) {
    some(:landing(found)) => :landing(site, @program.label_name(found))
    else => :code(site)
  }

  @refusal(:bad_landing, :landing(@program.label_name(label)), actual)
}

fn Machine.refused_mark(self, token: Word) -> Outcome {
  kind: Kind = if not @is_mark_token(token) {
    :not_a_token
  } else if @parking.handler_of(token) is not none {
    :foreign_mark
  } else {
    :expired_mark
  }

  marks = @stack.marks.reversed().map(mark => {
    Waiting { token: mark.token, target: @program.site(mark.handler) }
  })

  @refusal(kind, :marks(marks), @refused_word(token), @token_cause(token))
}

fn Machine.refused_resume(self, token: Word) -> Outcome {
  kind: Kind = if @parking.is_spent(token) { :spent_token } else { :not_a_token }
  stacks =
    @parking.waiting().map(((live, pc)) => Waiting { token: live, target: @program.site(pc) })
  @refusal(kind, :suspended_stacks(stacks), @refused_word(token), @token_cause(token))
}

fn Machine.refused_word(self, word: Word) -> Actual {
  claim @describes_word(word, result)

  if @is_token(word) { :token(word, @target_of(word)) } else { :never_a_token(word) }
}

// Whether this word has been given out as a token of either kind. It may have died since.
fn Machine.is_token(self, word: Word) -> Bool {
  claim result == @has_given(word)

  @is_mark_token(word) or @parking.is_spent(word) or @parking.pc_of(word) is not none
}

fn Machine.is_mark_token(self, word: Word) -> Bool {
  tokens.first_mark <= word < @next_mark and word % tokens.spacing == 0
}

// Returns where a refused token led. It may be live, but of the wrong kind or on another stack. The
// core forgets a token once it's dead, and then only the tracer or the history can say.
fn Machine.target_of(self, token: Word) -> Site? {
  proved require @has_given(token)

  claim @knows_target(token, result)

  live = @stack.handler_of(token) else @parking.handler_of(token) else @parking.pc_of(token)
  if live is some(address) { return @program.site(address) }
  if @tracer is some(tracer) and tracer.death_of(token) is some(death) {
    return @program.site(death.birth.target)
  }

  @history().last_where(event => event.token == token)?.to
}

fn Machine.token_cause(self, token: Word) -> Cause? {
  claim (result is none) == (@tracer is none or not @has_given(token))
  claim if @tracer is some(tracer) and result is some(cause) {
    @is_token_cause(tracer, token, cause)
  }

  tracer = try @tracer
  if not @is_token(token) { return none }
  if tracer.live.get(token) is some(birth) {
    return :token(BadToken { made: @culprit(birth.by), ended: none })
  }

  death = tracer.death_of(token) else return :forgotten
  made = @culprit(death.birth.by)
  match death.fate {
    :ended(by, reason) => :token(BadToken { made, ended: Ending { by: @culprit(by), reason } })
    :restarted => :restarted(made)
  }
}

fn Machine.refusal(
  self,
  kind: Kind,
  take expected: Expected,
  take actual: Actual,
  take cause: Cause? = none,
) -> Outcome {
  :violation(Violation {
    kind,
    at: @program.site(@pc),
    step: @steps,
    stack: @stack.number,
    expected,
    actual,
    calls: @calls(),
    history: @history(),
    cause,
  })
}
