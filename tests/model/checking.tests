// Checks that the core does and says what the model does, one move at a time.

import shadowcore { BadToken, Cause, Culprit, Kind, Machine, Outcome, Program, Protected, Reason }
import shadowcore { Tracing, Violation }
import ./diary { Diary, culprit_of }
import ./model { Model, ModelStack }
import ./puppet { Move, Operation, address, memory_words }

// The model, a machine and its twin that's tracing, which all go through the same things.
pub data Trio {
  model: Model,
  diary: Diary = Diary {},
  machine: Machine,
  twin: Machine,
  tracing: Tracing,
}

pub fn Trio.new(program: Program, limit: Size, tracing: Tracing) -> Trio {
  Trio {
    model: Model { limit },
    machine: Machine.new(program, memory_words, history_size: 3, protected_limit: limit),
    twin: Machine.new(
      program,
      memory_words,
      history_size: 3,
      tracing: tracing,
      protected_limit: limit,
    ),
    tracing,
  }
}

// Makes the same changes to the machines as the host has made to the model.
pub fn Trio.copy_memory_and_sp(edit self) {
  sp = @model.stacks[@model.running].sp
  @machine.memory = @model.memory
  @twin.memory = @model.memory
  @machine.set_register(:sp, sp)
  @twin.set_register(:sp, sp)
}

pub fn Trio.restart(edit self) {
  @diary.note_restart(@model)
  @model.restart()
  @machine.restart()
  @twin.restart()
  expect visible(@machine) == (0, @twin.steps, 0, @model.memory.size, @model.memory, [], [])
}

// Tries a move on all three, and returns the twin's violation if it's refused. A refused
// instruction can't be skipped, so the move is made on copies, which are only kept if it succeeds.
pub fn Trio.attempt(edit self, move: Move) -> Violation? {
  program = @machine.program
  var plain = poised(@machine, move), traced = poised(@twin, move), predicted = copy @model
  before = visible(plain)
  outcome = plain.run(1)
  traced_outcome = traced.run(1)
  expect visible(traced) == visible(plain)
  predicted.apply(program, move, given: plain.register(:r0)) catch kind {
    expect visible(plain) == before and plain.run(1) == outcome and traced.run(1) == traced_outcome
    return @expect_refusal(move.operation, kind, outcome, traced_outcome)
  }

  expect outcome == :out_of_steps and traced_outcome == :out_of_steps
  expect_success(move.operation, plain, @model, predicted)
  if culprit_of(@model, program, move.operation, plain.steps - 1) is some(culprit) {
    @diary.note(@model, predicted, culprit, move.r0)
  }

  // The jump through r14 is just after this landing.
  if plain.pc == address(program, "function") {
    expect plain.run(1) == :out_of_steps and traced.run(1) == :out_of_steps
  }

  @machine = plain
  @twin = traced
  @model = predicted
  none
}

// Returns a copy of the machine that's about to make the move.
fn poised(machine: Machine, move: Move) -> Machine {
  var trial = copy machine
  trial.set_register(:r14, address(trial.program, move.operation.name))
  trial.set_register(:r0, move.r0)
  trial.set_register(:r1, move.r1)
  expect trial.run(2) == :out_of_steps
  trial
}

// What a host can see of a machine.
fn visible(machine: Machine) -> (Int, Int, Int, Int, List<Int>, List<Int>, List<Int>) {
  (
    machine.pc,
    machine.steps,
    machine.register(:r0),
    machine.register(:sp),
    machine.memory,
    machine.calls().map(call => call.from.address + 1),
    machine.history().map(event => event.step),
  )
}

fn expect_success(operation: Operation, machine: Machine, before: Model, after: Model) {
  if operation is :mark | :other_mark | :new_stack | :swap_stack {
    expect before.tokens().all(token => (machine.register(:r0) - token).abs() >= 256)
  }

  stack = after.stacks[after.running]
  expect machine.pc == stack.pc and machine.register(:sp) == stack.sp
  expect machine.memory == after.memory
  expect machine.calls().map(call => call.from.address + 1) == return_addresses(stack)
}

// Returns the violation with its cause.
fn Trio.expect_refusal(
  self,
  operation: Operation,
  kind: Kind,
  plain: Outcome,
  traced: Outcome,
) -> Violation {
  :violation(violation) = plain else panic("the core allowed a {kind.name}")
  expect_violation(violation, kind, @model)
  if violation.actual is :too_many(what) { expect what == added_by(operation) }
  explained = @diary.with_cause(@model, violation, @machine.program, @tracing)
  expect traced == :violation(explained)
  expect_true_text(violation, @diary)
  expect_true_text(explained, @diary)
  explained
}

table added_by(operation: Operation) -> Protected? {
  :call or :call_computed => :frames
  :mark or :other_mark    => :marks
  :new_stack              => :suspended_stacks
  _                       => none
}

fn return_addresses(stack: ModelStack) -> List<Int> {
  stack.frames[1..].reversed().map(frame => frame.return_to)
}

fn expect_violation(violation: Violation, kind: Kind, model: Model) {
  stack = model.stacks[model.running]
  expect violation.kind == kind and violation.cause is none
  expect violation.stack == model.running - model.first_stack
  expect violation.calls.map(call => call.from.address + 1) == return_addresses(stack)
  if violation.actual is :token(token, target) and model.live_target(token) is some(live) {
    expect target?.address == live
  }

  if violation.actual is :token(word, _) { expect model.tokens().has(word) }
  if violation.actual is :never_a_token(word) { expect not model.tokens().has(word) }

  match violation.expected {
    :code(site) => expect site.address == return_addresses(stack)[0]
    :marks(marks) => {
      expect marks.map(mark => (mark.token, mark.target.address)) == model.live_marks().reversed()
    }
    :suspended_stacks(stacks) => {
      expect stacks.map(each => (each.token, each.target.address)).sorted()
        == model.live_resumes().sorted()
    }
    :at_most(limit) => expect limit == model.limit and violation.actual is :too_many(_)
    else => expect kind is :return_without_call | :bad_landing | :bad_address
  }
}

// The words that allow for each way that a token can end. It has no reason if a restart ended it.
table words_for(reason: Reason?) -> Str {
  some(:used | :resumed | :discarded) => "used"
  some(:dropped)                      => "dropped"
  some(:earlier_mark)                 => "an earlier mark"
  some(:frame_returned)               => "its frame"
  some(:stack_ended)                  => "its stack"
  none                                => "restart"
}

// The text has to fit when each instruction ran, and what really became of a token.
fn expect_true_text(violation: Violation, diary: Diary) {
  text = "{violation}"
  named = text.lines().filter(line => line.contains(", inside "))
  expect named.map(line => line.contains("before the latest restart"))
    == (violation.cause.map(culprits) else []).map(culprit => culprit.before_restart)

  :token(token, _) = violation.actual else return
  if violation.kind is :expired_mark | :spent_token {
    death = diary.deaths.first_where(each => each.token == token) else panic("it's live")
    expect text.lines()[0].contains(words_for(death.ending?.reason))
  }

  if text.contains("isn't in the history") {
    expect violation.history.all(event => event.token != token)
    expect text.contains("a restart empties the history")
  }
}

// The instructions that a cause names, in the order of its text.
pub fn culprits(cause: Cause) -> List<Culprit> {
  match cause {
    :overwritten(bad_return) | :sp_moved(bad_return) => {
      if bad_return.writer is some(:instruction(writer)) { [writer] } else { [] }
    }
    :token(BadToken { made, ended: some(ending) }) => [made, ending.by]
    :token(BadToken { made, ended: none }) | :restarted(made) => [made]
    :forgotten => []
  }
}
