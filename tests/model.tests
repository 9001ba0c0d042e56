// Compares the core with a plain model that's written from the rules in NOTES.md. The model forgets
// nothing and reuses nothing: each frame has an identity, and each token has a record for good. It
// doesn't know how tokens are written, only that each new one is at least 256 from the others.
// It finds a cause by searching a log of every operation.

import random
import shadowcore { Builder, Kind, Machine, Outcome, Program, Protected }
import shadowcore {
  BadReturn, BadToken, Call, Cause, Culprit, CulpritKind, Ending, Reason, Tracing,
}
import shadowcore { Violation, Writer }

// One instruction, whose operand is r0. A store or a push writes r1, and a new stack's sp is r1.
type Operation =
  | call
  | call_computed
  | jump_computed
  | ret
  | store
  | push
  | mark
  | other_mark
  | drop_mark
  | unwind
  | new_stack
  | swap_stack
  | end_stack
  | discard_stack

const memory_words = 24

// Each operation is at a place of its own name. Wherever it leads, there's a jump through r14, so
// the test chooses the next operation by setting r14 and running three steps.
fn puppet() -> Program {
  var code = Builder.new()
  code.jump_computed(:r14, "operation")
  for operation in Operation.all {
    code.place(operation.name)
    code.landing("operation")
    match operation {
      :call => code.call("callee")
      :call_computed => code.call_computed(:r0, "function")
      :jump_computed => code.jump_computed(:r0, "function")
      :ret => code.ret()
      :store => code.store(:r1, :r0)
      :push => code.push(:r1)
      :mark => code.mark(:r0, "after mark")
      :other_mark => code.mark(:r0, "after other_mark")
      :drop_mark => code.drop_mark(:r0)
      :unwind => code.unwind(:r0)
      :new_stack => code.new_stack(:r0, entry: :r0, label: "function", sp: :r1)
      :swap_stack => code.swap_stack(:r0)
      :end_stack => code.end_stack(:r0)
      :discard_stack => code.discard_stack(:r0)
    }

    code.place("after {operation.name}")
    code.jump_computed(:r14, "operation")
  }

  code.place("function")
  code.landing("function")
  code.place("callee")
  code.jump_computed(:r14, "operation")
  code.finish() catch e { panic("{e}") }
}

fn address(program: Program, name: Str) -> Int { program.address_of(name) else panic("no {name}") }

// An operation, with what's in its two registers.
data Move { operation: Operation, r0: Int, r1: Int }

data ModelFrame { id: Int, return_to: Int, callee: Int = -1, saved_at: Int = -1 }

// The first frame stands for the code that nothing called.
data ModelStack { frames: List<ModelFrame>, pc: Int, sp: Int }
data ModelMark { stack: Int, frame: Int, handler: Int, sp: Int, made: Int, is_used: Bool = false }
data ModelResume { stack: Int, is_used: Bool = false }

data Model {
  limit: Int,
  memory: List<Int> = List.filled(memory_words, 0),
  stacks: List<ModelStack> = [ModelStack { frames: [bottom(0)], pc: 0, sp: memory_words }],
  running: Int = 0,
  first_stack: Int = 0,  // The one that the program last started on.
  marks: Map<Int, ModelMark> = Map(),
  resumes: Map<Int, ModelResume> = Map(),
  clock: Int = 0,
}

fn bottom(id: Int) -> ModelFrame { ModelFrame { id, return_to: -1 } }

fn Model.is_live(self, mark: ModelMark) -> Bool {
  not mark.is_used and @stacks[mark.stack].frames.any(frame => frame.id == mark.frame)
}

fn Model.store(edit self, at: Int, value: Int) fails Kind {
  if at < 0 or at >= @memory.size { fail :bad_address }
  @memory[at] = value
}

fn Model.call(edit self, target: Int) fails Kind {
  return_to = @stacks[@running].pc
  @store(@stacks[@running].sp - 1, return_to)
  @need_room(:frames)
  edit stack = @stacks[@running]
  stack.sp -= 1
  stack.frames.push(ModelFrame { id: @clock, return_to, callee: target, saved_at: stack.sp })
  stack.pc = target
}

fn Model.ret(edit self) fails Kind {
  edit stack = @stacks[@running]
  if stack.frames.size == 1 { fail :return_without_call }
  return_to = stack.frames[stack.frames.size - 1].return_to
  if @memory.get(stack.sp) != return_to { fail :return_mismatch }
  stack.frames.pop()
  stack.sp += 1
  stack.pc = return_to
}

fn Model.use_mark(edit self, token: Int) -> ModelMark fails Kind {
  mark = @marks.get(token) else fail :not_a_token
  if not @is_live(mark) { fail :expired_mark }
  if mark.stack != @running { fail :foreign_mark }
  for _, edit other in @marks {
    if other.stack == mark.stack and other.made >= mark.made { other.is_used = true }
  }

  mark
}

fn Model.use_resume(edit self, token: Int) -> Int fails Kind {
  edit resume = @resumes.get(token) else fail :not_a_token
  if resume.is_used { fail :spent_token }
  resume.is_used = true
  resume.stack
}

// `given` is what the real core left in r0, which is the new token if the operation makes one.
fn Model.apply(edit self, program: Program, move: Move, given: Int) fails Kind {
  Move { operation, r0, r1 } = move
  @clock += 1
  here = @running
  next = address(program, "after {operation.name}")
  @stacks[here].pc = next
  if operation is :call_computed | :jump_computed | :new_stack
      and r0 != address(program, "function") {
    fail :bad_landing
  }

  match operation {
    :call => @call(address(program, "callee"))
    :call_computed => @call(r0)
    :jump_computed => @stacks[here].pc = r0
    :ret => @ret()
    :store => @store(r0, r1)
    :push => {
      @store(@stacks[here].sp - 1, r1)
      @stacks[here].sp -= 1
    }
    :mark | :other_mark => {
      @need_room(:marks)
      stack = @stacks[here]
      frame = stack.frames[stack.frames.size - 1].id
      @marks[given] = ModelMark { stack: here, frame, handler: next, sp: stack.sp, made: @clock }
    }
    :drop_mark => _ = @use_mark(r0)
    :unwind => {
      mark = @use_mark(r0)
      edit stack = @stacks[here]
      while stack.frames.last()?.id != mark.frame { stack.frames.pop() }
      stack.pc = mark.handler
      stack.sp = mark.sp
    }
    :new_stack => {
      @need_room(:suspended_stacks)
      @resumes[given] = ModelResume { stack: @stacks.size }
      @stacks.push(ModelStack { frames: [bottom(@clock)], pc: r0, sp: r1 })
    }
    :swap_stack => {
      @running = @use_resume(r0)
      @resumes[given] = ModelResume { stack: here }
    }
    :end_stack => {
      @running = @use_resume(r0)
      @stacks[here].frames.clear()
    }
    :discard_stack => {
      discarded = @use_resume(r0)
      @stacks[discarded].frames.clear()
    }
  }
}

// Every stack ends, and the program starts on another.
fn Model.restart(edit self) {
  for edit stack in @stacks { stack.frames.clear() }
  for _, edit resume in @resumes { resume.is_used = true }
  @clock += 1
  @first_stack = @stacks.size
  @running = @first_stack
  @stacks.push(ModelStack { frames: [bottom(@clock)], pc: 0, sp: @memory.size })
}

fn Model.need_room(self, what: Protected) fails Kind {
  if @count(what) + 1 > @limit { fail :protected_full }
}

fn Model.count(self, what: Protected) -> Int {
  match what {
    :frames => @stacks[@running].frames.size - 1
    :marks => @live_marks().size
    :suspended_stacks => @live_resumes().size
  }
}

fn Model.live_marks(self) -> List<(Int, Int)> {
  @marks.filter_map((token, mark) => {
    if mark.stack == @running and @is_live(mark) { (token, mark.handler) } else { none }
  })
}

fn Model.live_resumes(self) -> List<(Int, Int)> {
  @resumes.filter_map((token, resume) => {
    if resume.is_used { none } else { (token, @stacks[resume.stack].pc) }
  })
}

fn Model.tokens(self) -> List<Int> { @marks.keys() + @resumes.keys() }

// Where a token of either kind leads, on any stack, unless it's dead or was never given out.
fn Model.live_target(self, token: Int) -> Int? {
  if @marks.get(token) is some(mark) and @is_live(mark) { return mark.handler }
  @live_resumes().first_where(live => live.0 == token)?.1
}

// An operation that ran, with the address and value that it wrote, the token that it made and where
// that leads.
data Logged { culprit: Culprit, wrote: (Int, Int)?, made: (Int, Int)? }

// A token that a restart ended has no ending.
data ModelDeath { token: Int, ending: Ending? }

data Diary { operations: List<Logged> = [], deaths: List<ModelDeath> = [] }

// Logs an operation, by what it changed in the model.
fn Diary.note(edit self, before: Model, after: Model, culprit: Culprit, r0: Int) {
  wrote = address_written(before, culprit.kind, r0).map(at => (at, after.memory[at]))
  @operations.push(Logged { culprit, wrote, made: birth_between(before, after) })
  for (token, reason) in deaths_between(before, after, culprit.kind, r0) {
    @deaths.push(ModelDeath { token, ending: Ending { by: culprit, reason } })
  }
}

// Describes an operation that's about to run, unless it's one that no cause could name.
fn culprit_of(model: Model, program: Program, operation: Operation, step: Int) -> Culprit? {
  kind: CulpritKind = match operation {
    :jump_computed => return none
    :call_computed => :call
    :other_mark => :mark
    else => CulpritKind.from_name(operation.name) else panic("no {operation.name}")
  }

  calls = model.stacks[model.running].frames[1..].reversed().map(frame => {
    Call { from: program.site(frame.return_to - 1), to: program.site(frame.callee) }
  })

  Culprit {
    kind,
    at: program.site(address(program, operation.name) + 1),
    step,
    stack: model.running - model.first_stack,
    calls: copy calls.first_items(8),
    depth: calls.size,
  }
}

fn address_written(before: Model, kind: CulpritKind, r0: Int) -> Int? {
  match kind {
    :store => r0
    :push | :call => before.stacks[before.running].sp - 1
    else => none
  }
}

// Returns the token that an operation made, and where it leads.
fn birth_between(before: Model, after: Model) -> (Int, Int)? {
  token = if after.marks.size > before.marks.size {
    try after.marks.keys().last()
  } else {
    try after.resumes.keys().get(before.resumes.size)
  }

  (token, after.live_target(token) else panic("a new token is live"))
}

// Returns the tokens that an operation ended and why, in the order that they died.
fn deaths_between(before: Model, after: Model, kind: CulpritKind, r0: Int) -> List<(Int, Reason)> {
  var ended = List<(Int, Reason)>()
  for token, mark in before.marks {
    if not before.is_live(mark) or after.is_live(after.marks[token]) { continue }
    reason: Reason = match kind {
      :ret => :frame_returned
      :end_stack | :discard_stack => :stack_ended
      :unwind if token == r0 => :used
      :drop_mark if token == r0 => :dropped
      else => :earlier_mark
    }

    ended.push((token, reason))
  }

  for token, resume in before.resumes {
    if resume.is_used or not after.resumes[token].is_used { continue }
    ended.push((token, if kind == :discard_stack { :discarded } else { :resumed }))
  }

  ended
}

// Every live token dies, and all that's logged is now from before the latest restart.
fn Diary.note_restart(edit self, before: Model) {
  for token in before.tokens() {
    if before.live_target(token) is not none { @deaths.push(ModelDeath { token, ending: none }) }
  }

  for edit logged in @operations { logged.culprit.before_restart = true }
  for edit death in @deaths {
    if edit death.ending is some(ending) { ending.by.before_restart = true }
  }
}

fn Diary.writer(self, model: Model, at: Int) -> Writer? {
  word = try model.memory.get(at)
  last = @operations.last_where(logged => logged.wrote?.0 == at) else {
    return if word == 0 { :never_written } else { :host }
  }

  if last.wrote?.1 == word { :instruction(last.culprit) } else { :host }
}

fn Diary.return_cause(self, model: Model) -> Cause {
  stack = model.stacks[model.running]
  saved_at = stack.frames[stack.frames.size - 1].saved_at
  bad_return = BadReturn { sp: stack.sp, saved_at, writer: @writer(model, stack.sp) }
  if stack.sp == saved_at { :overwritten(bad_return) } else { :sp_moved(bad_return) }
}

// Returns the violation that a machine that's tracing should give, from that of one that isn't.
fn Diary.with_cause(
  self,
  model: Model,
  violation: Violation,
  program: Program,
  tracing: Tracing,
) -> Violation {
  if violation.kind == :return_mismatch {
    return Violation { ..violation, cause: @return_cause(model) }
  }

  :token(token, _) = violation.actual else return violation
  death = @deaths.last_items(tracing.max_dead_tokens).first_where(each => each.token == token)
  if death is none and model.live_target(token) is none {
    return Violation { ..violation, cause: :forgotten }
  }

  maker = @operations.first_where(logged => logged.made?.0 == token) else panic("nothing made it")
  Violation {
    ..violation,
    actual: :token(token, maker.made.map(((_, target)) => program.site(target))),
    cause: if death is some(dead) and dead.ending is none {
      :restarted(maker.culprit)
    } else {
      :token(BadToken { made: maker.culprit, ended: death?.ending })
    },
  }
}

fn draw_tracing(edit rng: random.Rng) -> Tracing {
  Tracing { max_dead_tokens: if rng.chance(0.5) { rng.below(12) } else { 65_536 } }
}

// Each comparison favors some operations, so that different ones pile up.
fn draw_weights(edit rng: random.Rng) -> List<F64> { Operation.all.map(_ => rng.float() + 0.1) }

fn draw_move(edit rng: random.Rng, weights: [F64], model: Model, program: Program) -> Move {
  operation = Operation.all[rng.weighted(weights) else panic("no weights")]
  r0 = draw_operand(edit rng, model, program, operation)
  Move { operation, r0, r1: rng.below(memory_words + 2) }
}

// Chooses r0. It's usually sensible, so that runs get deep, and otherwise it's an old token, a near
// miss or an address.
fn draw_operand(edit rng: random.Rng, model: Model, program: Program, operation: Operation) -> Int {
  sensible: List<Int> = match operation {
    :drop_mark | :unwind => model.live_marks().map(live => live.0)
    :swap_stack | :end_stack | :discard_stack => model.live_resumes().map(live => live.0)
    :store => [model.stacks[model.running].sp + rng.below(3)]
    else => [address(program, "function")]
  }

  if rng.chance(0.6) and rng.choice(sensible) is some(word) { return word }
  if rng.chance(0.8) and rng.choice(model.tokens()) is some(token) {
    if rng.chance(0.7) { return token }
    return if rng.chance(0.6) {
      token ^ (1 <<% rng.below(64))
    } else {
      token + rng.between(-255, 255)
    }
  }

  rng.between(-2, 45)
}

// Changes sp, a word near it, or the size of memory, as a host may between runs.
fn meddle(edit rng: random.Rng, edit model: Model) {
  at = model.stacks[model.running].sp + rng.between(-1, 1)
  if rng.chance(0.3) {
    model.stacks[model.running].sp = at
  } else if rng.chance(0.6) and 0 <= at < model.memory.size {
    model.memory[at] = rng.below(3)
  } else {
    size = memory_words + rng.between(-2, 2)
    model.memory.truncate(size)
    model.memory.grow_to(size, rng.below(2))
  }
}

// The model, a machine and its twin that's tracing, which all go through the same things.
data Trio {
  model: Model,
  diary: Diary = Diary {},
  machine: Machine,
  twin: Machine,
  tracing: Tracing,
}

fn Trio.new(program: Program, limit: Size, tracing: Tracing) -> Trio {
  Trio {
    model: Model { limit },
    machine: Machine.new(program, memory_words, history_size: 3, protected_limit: limit),
    twin: Machine.new(
      program,
      memory_words,
      history_size: 3,
      tracing: tracing,
      protected_limit: limit,
    ),
    tracing,
  }
}

// Makes the same changes to the machines as the host has made to the model.
fn Trio.copy_memory_and_sp(edit self) {
  sp = @model.stacks[@model.running].sp
  @machine.memory = @model.memory
  @twin.memory = @model.memory
  @machine.set_register(:sp, sp)
  @twin.set_register(:sp, sp)
}

fn Trio.restart(edit self) {
  @diary.note_restart(@model)
  @model.restart()
  @machine.restart()
  @twin.restart()
  expect visible(@machine) == (0, @twin.steps, 0, @model.memory.size, @model.memory, [], [])
}

// Tries a move on all three, and returns the twin's violation if it's refused. A refused
// instruction can't be skipped, so the move is made on copies, which are only kept if it succeeds.
fn Trio.attempt(edit self, move: Move) -> Violation? {
  program = @machine.program
  var plain = poised(@machine, move), traced = poised(@twin, move), predicted = copy @model
  before = visible(plain)
  outcome = plain.run(1)
  traced_outcome = traced.run(1)
  expect visible(traced) == visible(plain)
  predicted.apply(program, move, given: plain.register(:r0)) catch kind {
    expect visible(plain) == before and plain.run(1) == outcome and traced.run(1) == traced_outcome
    return @expect_refusal(move.operation, kind, outcome, traced_outcome)
  }

  expect outcome == :out_of_steps and traced_outcome == :out_of_steps
  expect_success(move.operation, plain, @model, predicted)
  if culprit_of(@model, program, move.operation, plain.steps - 1) is some(culprit) {
    @diary.note(@model, predicted, culprit, move.r0)
  }

  // The jump through r14 is just after this landing.
  if plain.pc == address(program, "function") {
    expect plain.run(1) == :out_of_steps and traced.run(1) == :out_of_steps
  }

  @machine = plain
  @twin = traced
  @model = predicted
  none
}

// Returns a copy of the machine that's about to make the move.
fn poised(machine: Machine, move: Move) -> Machine {
  var trial = copy machine
  trial.set_register(:r14, address(trial.program, move.operation.name))
  trial.set_register(:r0, move.r0)
  trial.set_register(:r1, move.r1)
  expect trial.run(2) == :out_of_steps
  trial
}

// What a host can see of a machine.
fn visible(machine: Machine) -> (Int, Int, Int, Int, List<Int>, List<Int>, List<Int>) {
  (
    machine.pc,
    machine.steps,
    machine.register(:r0),
    machine.register(:sp),
    machine.memory,
    machine.calls().map(call => call.from.address + 1),
    machine.history().map(event => event.step),
  )
}

fn expect_success(operation: Operation, machine: Machine, before: Model, after: Model) {
  if operation is :mark | :other_mark | :new_stack | :swap_stack {
    expect before.tokens().all(token => (machine.register(:r0) - token).abs() >= 256)
  }

  stack = after.stacks[after.running]
  expect machine.pc == stack.pc and machine.register(:sp) == stack.sp
  expect machine.memory == after.memory
  expect machine.calls().map(call => call.from.address + 1) == return_addresses(stack)
}

// Returns the violation with its cause.
fn Trio.expect_refusal(
  self,
  operation: Operation,
  kind: Kind,
  plain: Outcome,
  traced: Outcome,
) -> Violation {
  :violation(violation) = plain else panic("the core allowed a {kind.name}")
  expect_violation(violation, kind, @model)
  if violation.actual is :too_many(what) { expect what == added_by(operation) }
  explained = @diary.with_cause(@model, violation, @machine.program, @tracing)
  expect traced == :violation(explained)
  expect_true_text(violation, @diary)
  expect_true_text(explained, @diary)
  explained
}

table added_by(operation: Operation) -> Protected? {
  :call or :call_computed => :frames
  :mark or :other_mark    => :marks
  :new_stack              => :suspended_stacks
  _                       => none
}

fn return_addresses(stack: ModelStack) -> List<Int> {
  stack.frames[1..].reversed().map(frame => frame.return_to)
}

fn expect_violation(violation: Violation, kind: Kind, model: Model) {
  stack = model.stacks[model.running]
  expect violation.kind == kind and violation.cause is none
  expect violation.stack == model.running - model.first_stack
  expect violation.calls.map(call => call.from.address + 1) == return_addresses(stack)
  if violation.actual is :token(token, target) and model.live_target(token) is some(live) {
    expect target?.address == live
  }

  if violation.actual is :token(word, _) { expect model.tokens().has(word) }
  if violation.actual is :never_a_token(word) { expect not model.tokens().has(word) }

  match violation.expected {
    :code(site) => expect site.address == return_addresses(stack)[0]
    :marks(marks) => {
      expect marks.map(mark => (mark.token, mark.target.address)) == model.live_marks().reversed()
    }
    :suspended_stacks(stacks) => {
      expect stacks.map(each => (each.token, each.target.address)).sorted()
        == model.live_resumes().sorted()
    }
    :at_most(limit) => expect limit == model.limit and violation.actual is :too_many(_)
    else => expect kind is :return_without_call | :bad_landing | :bad_address
  }
}

// The words that allow for each way that a token can end. It has no reason if a restart ended it.
table words_for(reason: Reason?) -> Str {
  some(:used | :resumed | :discarded) => "used"
  some(:dropped)                      => "dropped"
  some(:earlier_mark)                 => "an earlier mark"
  some(:frame_returned)               => "its frame"
  some(:stack_ended)                  => "its stack"
  none                                => "restart"
}

// The text has to fit when each instruction ran, and what really became of a token.
fn expect_true_text(violation: Violation, diary: Diary) {
  text = "{violation}"
  named = text.lines().filter(line => line.contains(", inside "))
  expect named.map(line => line.contains("before the latest restart"))
    == (violation.cause.map(culprits) else []).map(culprit => culprit.before_restart)

  :token(token, _) = violation.actual else return
  if violation.kind is :expired_mark | :spent_token {
    death = diary.deaths.first_where(each => each.token == token) else panic("it's live")
    expect text.lines()[0].contains(words_for(death.ending?.reason))
  }

  if text.contains("isn't in the history") {
    expect violation.history.all(event => event.token != token)
    expect text.contains("a restart empties the history")
  }
}

// The instructions that a cause names, in the order of its text.
fn culprits(cause: Cause) -> List<Culprit> {
  match cause {
    :overwritten(bad_return) | :sp_moved(bad_return) => {
      if bad_return.writer is some(:instruction(writer)) { [writer] } else { [] }
    }
    :token(BadToken { made, ended: some(ending) }) => [made, ending.by]
    :token(BadToken { made, ended: none }) | :restarted(made) => [made]
    :forgotten => []
  }
}

// Tries random operations on the model, a machine, and its twin that's tracing.
fn compare(
  seed: u64,
  count: Int,
  edit seen: Seen,
  restarts: Bool = false,
  limit: Size = 1_048_576,
) {
  program = puppet()
  var rng = random.new(seed)
  var trio = Trio.new(program, limit, draw_tracing(edit rng))
  weights = draw_weights(edit rng)
  for _ in 0..count {
    if rng.chance(0.04) {
      meddle(edit rng, edit trio.model)
      trio.copy_memory_and_sp()
    }

    if restarts and rng.chance(0.03) { trio.restart() }
    move = draw_move(edit rng, weights, trio.model, program)
    seen.note(move.operation, trio.attempt(move))
  }
}

// Each operation with how it ended, each sort of cause, and which of a cause's instructions ran
// before a restart.
data Seen {
  endings: Set<(Operation, Kind?)> = Set(),
  causes: Set<Text> = Set(),
  runs: Set<List<Bool>> = Set(),
}

fn Seen.note(edit self, operation: Operation, violation: Violation?) {
  @endings.add((operation, violation?.kind))
  if violation?.cause is some(cause) {
    @causes.add(sort_of(cause))
    @runs.add(culprits(cause).map(culprit => culprit.before_restart))
  }
}

fn sort_of(cause: Cause) -> Text {
  match cause {
    :overwritten(bad_return) => "overwritten, {sort_of_writer(bad_return.writer)}"
    :sp_moved(bad_return) => "sp moved, {sort_of_writer(bad_return.writer)}"
    :token(token) => token.ended.map(end => "{end.by.kind.name}, {end.reason.name}") else "live"
    :restarted(_) => "restarted"
    :forgotten => "forgotten"
  }
}

fn sort_of_writer(writer: Writer?) -> Str {
  match writer {
    some(:instruction(culprit)) => culprit.kind.name
    some(:host) => "host"
    some(:never_written) => "never written"
    none => "no writer"
  }
}

test "the core agrees with the model" (seed: u64) {
  var seen = Seen {}
  compare(seed, 300, edit seen)
}

test "the core agrees with the model across restarts" (seed: u64) {
  var seen = Seen {}
  compare(seed, 300, edit seen, restarts: true)
}

test "the core agrees with the model at a small limit" (seed: u64, limit: u8) {
  var seen = Seen {}
  compare(seed, 300, edit seen, restarts: true, limit: limit % 5)
}

test "the comparison reaches the limit with just the operations that add something" {
  var seen = Seen {}
  for seed in 0..5 { compare(u64(seed), 300, edit seen, limit: 2) }
  expect Operation.all.filter(operation => seen.endings.has((operation, :protected_full)))
    == [:call, :call_computed, :mark, :other_mark, :new_stack]
}

test "the comparison reaches a token that a restart ended, and culprits on each side of one" {
  var seen = Seen {}
  for seed in 0..5 { compare(u64(seed), 300, edit seen, restarts: true) }
  expect seen.causes.has("restarted")
  expect seen.runs.has_all(Set.of([[false], [true], [false, false], [true, true]]))
}

test "the comparison reaches every way that an operation can end, and every sort of cause" {
  var seen = Seen {}
  for seed in 0..100 { compare(u64(seed), 300, edit seen) }
  compare(0, 300, edit seen, limit: 2)
  expect Operation.all.all(operation => seen.endings.has((operation, none)))
  expect Kind.all.all(kind => kind == :end_of_code or seen.endings.any(ending => ending.1 == kind))
  for writer in ["store", "push", "call", "host", "no writer"] {
    expect seen.causes.has("overwritten, {writer}") and seen.causes.has("sp moved, {writer}")
  }

  for sort in ["sp moved, never written", "live", "forgotten"] { expect seen.causes.has(sort) }
  for (by, reasons) in [
    ("unwind", ["used", "earlier_mark"]),
    ("drop_mark", ["dropped", "earlier_mark"]),
    ("end_stack", ["resumed", "stack_ended"]),
    ("discard_stack", ["discarded", "stack_ended"]),
  ] {
    for reason in reasons { expect seen.causes.has("{by}, {reason}") }
  }

  expect seen.causes.has("ret, frame_returned") and seen.causes.has("swap_stack, resumed")
}
