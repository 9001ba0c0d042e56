// Compares the core with a plain model that's written from the rules in NOTES.md. The model forgets
// nothing and reuses nothing: each frame has an identity, and each token has a record for good. It
// doesn't know how tokens are written, only that each new one is at least 256 from the others.

import random
import shadowcore { Builder, Kind, Machine, Outcome, Program }

// One instruction, whose operand is r0. A store writes r1, and a new stack's sp is r1.
type Operation =
  | call
  | call_computed
  | jump_computed
  | ret
  | store
  | mark
  | other_mark
  | drop_mark
  | unwind
  | new_stack
  | swap_stack
  | end_stack
  | discard_stack

const memory_words = 24

// Each operation is at a place of its own name. Wherever it leads, there's a jump through r14, so
// the test chooses the next operation by setting r14 and running three steps.
fn puppet() -> Program {
  var code = Builder.new()
  code.jump_computed(:r14, "operation")
  for operation in Operation.all {
    code.place(operation.name)
    code.landing("operation")
    match operation {
      :call => code.call("callee")
      :call_computed => code.call_computed(:r0, "function")
      :jump_computed => code.jump_computed(:r0, "function")
      :ret => code.ret()
      :store => code.store(:r1, :r0)
      :mark => code.mark(:r0, "after mark")
      :other_mark => code.mark(:r0, "after other_mark")
      :drop_mark => code.drop_mark(:r0)
      :unwind => code.unwind(:r0)
      :new_stack => code.new_stack(:r0, entry: :r0, label: "function", sp: :r1)
      :swap_stack => code.swap_stack(:r0)
      :end_stack => code.end_stack(:r0)
      :discard_stack => code.discard_stack(:r0)
    }

    code.place("after {operation.name}")
    code.jump_computed(:r14, "operation")
  }

  code.place("function")
  code.landing("function")
  code.place("callee")
  code.jump_computed(:r14, "operation")
  code.finish() catch e { panic("{e}") }
}

fn address(program: Program, name: Str) -> Int { program.address_of(name) else panic("no {name}") }

data ModelFrame { id: Int, return_to: Int }

// The first frame stands for the code that nothing called.
data ModelStack { frames: List<ModelFrame>, pc: Int, sp: Int }
data ModelMark { stack: Int, frame: Int, handler: Int, sp: Int, made: Int, is_used: Bool = false }
data ModelResume { stack: Int, is_used: Bool = false }

data Model {
  memory: List<Int> = List.filled(memory_words, 0),
  stacks: List<ModelStack> = [ModelStack { frames: [bottom(0)], pc: 0, sp: memory_words }],
  running: Int = 0,
  marks: Map<Int, ModelMark> = Map(),
  resumes: Map<Int, ModelResume> = Map(),
  clock: Int = 0,
}

fn bottom(id: Int) -> ModelFrame { ModelFrame { id, return_to: -1 } }

fn Model.is_live(self, mark: ModelMark) -> Bool {
  not mark.is_used and @stacks[mark.stack].frames.any(frame => frame.id == mark.frame)
}

fn Model.store(edit self, at: Int, value: Int) fails Kind {
  if at < 0 or at >= memory_words { fail :bad_address }
  @memory[at] = value
}

fn Model.call(edit self, target: Int) fails Kind {
  return_to = @stacks[@running].pc
  @store(@stacks[@running].sp - 1, return_to)
  edit stack = @stacks[@running]
  stack.sp -= 1
  stack.frames.push(ModelFrame { id: @clock, return_to })
  stack.pc = target
}

fn Model.ret(edit self) fails Kind {
  edit stack = @stacks[@running]
  if stack.frames.size == 1 { fail :return_without_call }
  return_to = stack.frames[stack.frames.size - 1].return_to
  if @memory.get(stack.sp) != return_to { fail :return_mismatch }
  stack.frames.pop()
  stack.sp += 1
  stack.pc = return_to
}

fn Model.use_mark(edit self, token: Int) -> ModelMark fails Kind {
  mark = @marks.get(token) else fail :not_a_token
  if not @is_live(mark) { fail :expired_mark }
  if mark.stack != @running { fail :foreign_mark }
  for _, edit other in @marks {
    if other.stack == mark.stack and other.made >= mark.made { other.is_used = true }
  }

  mark
}

fn Model.use_resume(edit self, token: Int) -> Int fails Kind {
  edit resume = @resumes.get(token) else fail :not_a_token
  if resume.is_used { fail :spent_token }
  resume.is_used = true
  resume.stack
}

// `given` is what the real core left in r0, which is the new token if the operation makes one.
fn Model.apply(edit self, program: Program, operation: Operation, r0: Int, r1: Int, given: Int)
    fails Kind {
  @clock += 1
  here = @running
  next = address(program, "after {operation.name}")
  @stacks[here].pc = next
  if operation is :call_computed | :jump_computed | :new_stack
      and r0 != address(program, "function") {
    fail :bad_landing
  }

  match operation {
    :call => @call(address(program, "callee"))
    :call_computed => @call(r0)
    :jump_computed => @stacks[here].pc = r0
    :ret => @ret()
    :store => @store(r0, r1)
    :mark | :other_mark => {
      stack = @stacks[here]
      frame = stack.frames[stack.frames.size - 1].id
      @marks[given] = ModelMark { stack: here, frame, handler: next, sp: stack.sp, made: @clock }
    }
    :drop_mark => _ = @use_mark(r0)
    :unwind => {
      mark = @use_mark(r0)
      edit stack = @stacks[here]
      while stack.frames.last()?.id != mark.frame { stack.frames.pop() }
      stack.pc = mark.handler
      stack.sp = mark.sp
    }
    :new_stack => {
      @resumes[given] = ModelResume { stack: @stacks.size }
      @stacks.push(ModelStack { frames: [bottom(@clock)], pc: r0, sp: r1 })
    }
    :swap_stack => {
      @running = @use_resume(r0)
      @resumes[given] = ModelResume { stack: here }
    }
    :end_stack => {
      @running = @use_resume(r0)
      @stacks[here].frames.clear()
    }
    :discard_stack => {
      discarded = @use_resume(r0)
      @stacks[discarded].frames.clear()
    }
  }
}

fn Model.live_marks(self) -> List<(Int, Int)> {
  @marks.filter_map((token, mark) => {
    if mark.stack == @running and @is_live(mark) { (token, mark.handler) } else { none }
  })
}

fn Model.live_resumes(self) -> List<(Int, Int)> {
  @resumes.filter_map((token, resume) => {
    if resume.is_used { none } else { (token, @stacks[resume.stack].pc) }
  })
}

fn Model.tokens(self) -> List<Int> { @marks.keys() + @resumes.keys() }

// Where a token of either kind leads, on any stack, unless it's dead or was never given out.
fn Model.live_target(self, token: Int) -> Int? {
  if @marks.get(token) is some(mark) and @is_live(mark) { return mark.handler }
  @live_resumes().first_where(live => live.0 == token)?.1
}

// Chooses r0. It's usually sensible, so that runs get deep, and otherwise it's an old token, a near
// miss or an address.
fn operand(edit rng: random.Rng, model: Model, program: Program, operation: Operation) -> Int {
  sensible: List<Int> = match operation {
    :drop_mark | :unwind => model.live_marks().map(live => live.0)
    :swap_stack | :end_stack | :discard_stack => model.live_resumes().map(live => live.0)
    :store => [model.stacks[model.running].sp + rng.below(3)]
    else => [address(program, "function")]
  }

  if rng.chance(0.6) and rng.choice(sensible) is some(word) { return word }
  if rng.chance(0.8) and rng.choice(model.tokens()) is some(token) {
    if rng.chance(0.7) { return token }
    return if rng.chance(0.6) {
      token ^ (1 <<% rng.below(64))
    } else {
      token + rng.between(-255, 255)
    }
  }

  rng.between(-2, 45)
}

// What a host can see of a machine.
fn visible(machine: Machine) -> (Int, Int, Int, Int, List<Int>, List<Int>, List<Int>) {
  (
    machine.pc,
    machine.steps,
    machine.register(:r0),
    machine.register(:sp),
    machine.memory,
    machine.calls().map(call => call.from.address + 1),
    machine.history().map(event => event.step),
  )
}

// Tries random operations on both, and returns each operation with how it ended.
fn compare(seed: u64, count: Int) -> Set<(Operation, Kind?)> {
  program = puppet()
  var rng = random.new(seed), seen = Set<(Operation, Kind?)>()
  var machine = Machine.new(program, memory_words, history_size: 3), model = Model {}
  weights = Operation.all.map(_ => rng.float() + 0.1)
  for _ in 0..count {
    operation = Operation.all[rng.weighted(weights) else panic("no weights")]
    r0 = operand(edit rng, model, program, operation)
    r1 = rng.below(memory_words + 2)

    // A refused instruction can't be skipped, so each is tried on a copy.
    var trial = copy machine, predicted = copy model
    trial.set_register(:r14, address(program, operation.name))
    trial.set_register(:r0, r0)
    trial.set_register(:r1, r1)
    expect trial.run(2) == :out_of_steps
    before = visible(trial)
    outcome = trial.run(1)
    given = trial.register(:r0)
    predicted.apply(program, operation, r0, r1, given) catch kind {
      seen.add((operation, kind))
      expect_violation(outcome, kind, model)
      expect visible(trial) == before and trial.run(1) == outcome
      continue
    }

    seen.add((operation, none))
    expect outcome == :out_of_steps
    if operation is :mark | :other_mark | :new_stack | :swap_stack {
      expect model.tokens().all(token => (given - token).abs() >= 256)
    }

    stack = predicted.stacks[predicted.running]
    expect trial.pc == stack.pc and trial.register(:sp) == stack.sp
    expect trial.memory == predicted.memory
    expect trial.calls().map(call => call.from.address + 1) == return_addresses(stack)
    if trial.pc == address(program, "function") { expect trial.run(1) == :out_of_steps }
    machine = trial
    model = predicted
  }

  seen
}

fn return_addresses(stack: ModelStack) -> List<Int> {
  stack.frames[1..].reversed().map(frame => frame.return_to)
}

fn expect_violation(outcome: Outcome, kind: Kind, model: Model) {
  :violation(violation) = outcome else panic("the core allowed a {kind.name}")
  stack = model.stacks[model.running]
  expect violation.kind == kind and violation.stack == model.running
  expect violation.calls.map(call => call.from.address + 1) == return_addresses(stack)
  if violation.actual is :token(token, target) and model.live_target(token) is some(live) {
    expect target?.address == live
  }

  if violation.actual is :token(word, _) { expect model.tokens().has(word) }
  if violation.actual is :never_a_token(word) { expect not model.tokens().has(word) }

  match violation.expected {
    :code(site) => expect site.address == return_addresses(stack)[0]
    :marks(marks) => {
      expect marks.map(mark => (mark.token, mark.target.address)) == model.live_marks().reversed()
    }
    :suspended_stacks(stacks) => {
      expect stacks.map(each => (each.token, each.target.address)).sorted()
        == model.live_resumes().sorted()
    }
    else => expect kind is :return_without_call | :bad_landing | :bad_address
  }
}

test "the core agrees with the model" (seed: u64) { _ = compare(seed, 300) }

test "the comparison reaches every way that an operation can end" {
  var seen = Set<(Operation, Kind?)>()
  for seed in 0..20 { seen.add_all(compare(u64(seed), 300)) }
  expect Operation.all.all(operation => seen.has((operation, none)))
  expect Kind.all.all(kind => kind == :end_of_code or seen.any(ending => ending.1 == kind))
}
