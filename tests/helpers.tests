// What the tests in this folder share. Each of the other files tests one behavior, which its first
// line names, and model/ compares the whole core with a plain model.

import shadowcore { Builder, Culprit, CulpritKind, Kind, Machine, Register, Tracing, Violation }

// Returns a machine with 64 words of memory, ready to run the program.
pub fn machine_for(code: Builder) -> Machine { Machine.new(code.finish(), memory_words: 64) }

// Runs a program that should halt, and returns its output.
pub fn output_of(code: Builder) -> List<Int> {
  var machine = machine_for(code)
  expect machine.run(100_000) == :halted
  machine.output
}

// Runs a program that should be refused.
pub fn violation_of(code: Builder) -> Violation {
  var machine = machine_for(code)
  next_violation(edit machine)
}

pub fn next_violation(edit machine: Machine, max_steps: Size = 100_000) -> Violation {
  :violation(violation) = machine.run(max_steps) else panic("the program wasn't refused")
  violation
}

// Returns a machine that's tracing, and has no history to help it.
pub fn traced(code: Builder, tracing: Tracing = Tracing {}) -> Machine {
  Machine.new(code.finish(), history_size: 0, tracing: tracing)
}

// Runs the test with tracing off, and then on.
pub fn each_tracing() -> Tracing? {
  if each(false, true) { Tracing {} } else { none }
}

// A violation's kind, site, step and stack, as on the first line of its text.
pub fn headline(violation: Violation) -> (Kind, Text, Int, Int) {
  (violation.kind, violation.at.name, violation.step, violation.stack)
}

// A culprit's kind, site, step, stack and depth.
pub fn summary(culprit: Culprit) -> (CulpritKind, Text, Int, Int, Int) {
  (culprit.kind, culprit.at.name, culprit.step, culprit.stack, culprit.depth)
}

// The instructions that take a token.
pub type TokenUser = unwind | drop_mark | swap_stack | end_stack | discard_stack

pub const mark_users: List<TokenUser> = [:unwind, :drop_mark]
pub const stack_users: List<TokenUser> = [:swap_stack, :end_stack, :discard_stack]

pub fn use_token(edit code: Builder, user: TokenUser, token: Register) {
  match user {
    :unwind => code.unwind(token)
    :drop_mark => code.drop_mark(token)
    :swap_stack => code.swap_stack(token)
    :end_stack => code.end_stack(token)
    :discard_stack => code.discard_stack(token)
  }
}

// Begins a program whose r1 holds the token of a new stack. That stack starts at "coroutine", and
// has the lower half of memory for its ordinary stack.
pub fn with_coroutine() -> Builder {
  var code = Builder.new()
  code.place("main")
  code.set_address(:r1, "coroutine")
  code.set(:r2, 32)
  code.new_stack(:r1, entry: :r1, label: "entry", sp: :r2)
  code
}

pub fn begin_coroutine(edit code: Builder) {
  code.place("coroutine")
  code.landing("entry")
}
