// Turns a refused instruction into a Violation. The instruction changed nothing, so the machine's
// state is still the one that it was refused in.

part of machine

fn Machine.outcome_of(self, stop: Stop) -> Outcome {
  proved require @is_stopped_by(stop)

  claim match result {
    :halted => stop == :halt
    :out_of_steps => false
    :violation(violation) => stop != :halt and @is_explained_by(violation)
  }

  match stop {
    :halt => :halted
    :bad_address(address) => @refusal(:bad_address, :memory(@memory.size), :outside_memory(address))
    :end_of_code => @refusal(:end_of_code, :instruction, :code(@program.site(@pc)))
    :bad_return => @refused_return()
    :bad_landing(target, label) => @refused_landing(target, label)
    :bad_mark(token) => @refused_mark(token)
    :bad_resume(token) => @refused_resume(token)
    :full(what) => @refusal(:protected_full, :at_most(@protected_limit), :too_many(what))
  }
}

fn Machine.refused_return(self) -> Outcome {
  actual: Actual = match @memory.get(@register(:sp)) {
    some(address) => :code(@program.site(address))
    none => :outside_memory(@register(:sp))
  }

  match @stack.frames.last() {
    some(frame) => {
      @refusal(:return_mismatch, :code(@program.site(frame.return_to)), actual, @return_cause())
    }
    none => @refusal(:return_without_call, :no_return, actual)
  }
}

fn Machine.return_cause(self) -> Cause? {
  proved require not @stack.frames.is_empty()

  claim (result is none) == (@tracer is none)
  claim if @tracer is some(tracer) and result is some(cause) { @is_return_cause(tracer, cause) }

  tracer = try @tracer
  sp = @register(:sp)
  saved_at = tracer.saved_at[@stack.frames.size - 1]
  bad_return = BadReturn { sp, saved_at, writer: @writer_of(tracer, sp) }
  if sp == saved_at { :overwritten(bad_return) } else { :sp_moved(bad_return) }
}

// The host's changes aren't seen as they're made, so they're known by a value that nothing wrote.
fn Machine.writer_of(self, tracer: Tracer, address: Word) -> Writer? {
  word = try @memory.get(address)
  write = tracer.writes.get(address) else return if word == 0 { :never_written } else { :host }
  if write.value == word { :instruction(@culprit(write.by)) } else { :host }
}

fn Machine.culprit(self, act: Act) -> Culprit {
  claim @shows(result, act)

  Culprit {
    kind: act.kind,
    at: @program.site(act.pc),
    step: act.step,
    stack: act.stack,
    calls: act.frames.first_items(act.depth).map(frame => @call_of(frame)),
    depth: act.depth,
    before_restart: act.step < @restarted_at,
  }
}

fn Machine.refused_landing(self, target: Word, label: Label) -> Outcome {
  site = @program.site(target)
  actual: Actual = match @program.instructions.get(target) {
    some(:landing(found)) => :landing(site, @program.label_name(found))
    else => :code(site)
  }

  @refusal(:bad_landing, :landing(@program.label_name(label)), actual)
}

// What a word is to this machine. A live token has the address that it leads to.
type TokenState =
  | never_given
  | own_mark(Address)  // It's on the running stack.
  | foreign_mark(Address)
  | ended_mark
  | waiting_stack(Address)
  | spent

fn Machine.state_of(self, word: Word) -> TokenState {
  claim (result is :never_given) == (not @has_given(word))
  claim (result is :own_mark(_)) == @stack.has_mark(word)
  claim (result is :foreign_mark(_)) == @parking.has_mark(word)
  claim (result is :ended_mark) == @mark_has_ended(word)
  claim (result is :spent) == @parking.is_spent(word)
  claim match result.target() {
    some(address) => @is_live(word) and @leads_to(word, address)
    none => not @is_live(word)
  }

  if tokens.first_mark <= word < @next_mark and word % tokens.spacing == 0 {
    if @stack.handler_of(word) is some(handler) { return :own_mark(handler) }
    if @parking.handler_of(word) is some(handler) { return :foreign_mark(handler) }
    return :ended_mark
  }

  if @parking.find(word) is some(suspended) { return :waiting_stack(suspended.pc) }
  if @parking.look_up(word) == :spent { :spent } else { :never_given }
}

// Returns where a token leads, if it's live.
fn TokenState.target(self) -> Address? {
  match self {
    :own_mark(address) | :foreign_mark(address) | :waiting_stack(address) => address
    :never_given | :ended_mark | :spent => none
  }
}

fn Machine.refused_mark(self, word: Word) -> Outcome {
  state = @state_of(word)
  kind: Kind = match state {
    :foreign_mark(_) => :foreign_mark
    :ended_mark => :expired_mark
    else => :not_a_token
  }

  marks = @stack.marks.reversed().map(mark => {
    Waiting { token: mark.token, target: @program.site(mark.handler) }
  })

  (actual, cause) = @describe_word(word, state)
  @refusal(kind, :marks(marks), actual, cause)
}

fn Machine.refused_resume(self, word: Word) -> Outcome {
  state = @state_of(word)
  kind: Kind = if state == :spent { :spent_token } else { :not_a_token }
  stacks =
    @parking.waiting().map(((live, pc)) => Waiting { token: live, target: @program.site(pc) })
  (actual, cause) = @describe_word(word, state)
  @refusal(kind, :suspended_stacks(stacks), actual, cause)
}

// Returns a refused word as a violation gives it, and its cause. A token may be live, but of the
// wrong kind or on another stack.
fn Machine.describe_word(self, word: Word, state: TokenState) -> (Actual, Cause?) {
  proved require state == @state_of(word)

  claim @describes_word(word, result.0)
  claim (result.1 is none) == (@tracer is none or not @has_given(word))
  claim if @tracer is some(tracer) and result.1 is some(cause) {
    @is_token_cause(tracer, word, cause)
  }

  if state == :never_given { return (:never_a_token(word), none) }
  if state.target() is some(address) {
    return (:token(word, @program.site(address)), @live_cause(word))
  }

  // The core forgets a token once it's dead, and then only the tracer or the history can say.
  if @tracer is some(tracer) and tracer.dead.find(word) is some(death) {
    return (:token(word, @program.site(death.birth.target)), @dead_cause(death))
  }

  target = @history().last_where(event => event.token == word)?.to
  (:token(word, target), if @tracer is none { none } else { :forgotten })
}

fn Machine.live_cause(self, token: Word) -> Cause? {
  proved require @is_live(token)

  tracer = try @tracer
  :token(BadToken { made: @culprit(tracer.live[token].by), ended: none })
}

fn Machine.dead_cause(self, death: Death) -> Cause {
  made = @culprit(death.birth.by)
  match death.fate {
    :ended(by, reason) => :token(BadToken { made, ended: Ending { by: @culprit(by), reason } })
    :restarted => :restarted(made)
  }
}

fn Machine.refusal(
  self,
  kind: Kind,
  take expected: Expected,
  take actual: Actual,
  take cause: Cause? = none,
) -> Outcome {
  :violation(Violation {
    kind,
    at: @program.site(@pc),
    step: @steps,
    stack: @stack.number,
    expected,
    actual,
    calls: @calls(),
    history: @history(),
    cause,
  })
}
