// One limit bounds a stack's frames, a stack's marks and the suspended stacks, each counted apart.

import shadowcore { Builder, Kind, Machine, Protected, Tracing, Violation }
import ./helpers { each_tracing, headline, next_violation }

// Whether the violation blames this limit, and nothing else.
fn blames_limit(violation: Violation, what: Protected, limit: Size) -> Bool {
  violation.expected == :at_most(limit)
    and violation.actual == :too_many(what)
    and violation.cause is none
}

// Returns a machine of 100 words, so that it's only the limit that can stop a leak.
fn leaking(code: Builder) -> Machine {
  Machine.new(code.finish(), memory_words: 100, tracing: each_tracing())
}

test "a loop that forgets to drop its mark is stopped" {
  var code = Builder.new()
  code.place("main")
  code.mark(:r1, "main")
  code.jump("main")
  var machine = leaking(code)
  violation = next_violation(edit machine, max_steps: 100_000_000)
  expect headline(violation) == (:protected_full, "main", 2_097_152, 0)
  expect blames_limit(violation, :marks, 1_048_576)
  expect "{violation}".lines()[..3] == [
    "protected_full at main (0), step 2097152, stack 0: the instruction would pass the machine's protected_limit",
    "  expected: no more than the limit of 1,048,576",
    "  actual:   too many marks on this stack",
  ]
}

test "a loop that pops its return address is stopped" {
  var code = Builder.new()
  code.place("main")
  code.call("f")
  code.place("f")
  code.pop(:r0)
  code.jump("main")
  var machine = leaking(code)
  violation = next_violation(edit machine, max_steps: 100_000_000)
  expect headline(violation) == (:protected_full, "main", 3_145_728, 0)
  expect blames_limit(violation, :frames, 1_048_576)
  expect "{violation}".lines()[2] == "  actual:   too many frames on this stack"
  expect violation.calls.size == 1_048_576 and machine.register(:sp) == 100
}

test "a loop that forgets its stacks is stopped" {
  var code = Builder.new()
  code.place("main")
  code.set_address(:r0, "task")
  code.place("again")
  code.new_stack(:r1, entry: :r0, label: "co", sp: :sp)
  code.jump("again")
  code.place("task")
  code.landing("co")
  code.halt()
  var machine = leaking(code)
  violation = next_violation(edit machine, max_steps: 100_000_000)
  expect headline(violation) == (:protected_full, "again", 2_097_153, 0)
  expect blames_limit(violation, :suspended_stacks, 1_048_576)
  expect "{violation}".lines()[2] == "  actual:   too many suspended stacks"
}

fn limited(code: Builder, limit: Size, tracing: Tracing?) -> Machine {
  Machine.new(code.finish(), tracing: tracing, protected_limit: limit)
}

test "calls may reach the limit but not pass it, and a restart keeps it" {
  var code = Builder.new()
  code.place("main")
  code.call("a")
  code.halt()
  code.place("a")
  code.call("b")
  code.ret()
  code.place("b")
  code.ret()
  tracing = each_tracing()
  var roomy = limited(code, 2, tracing), tight = limited(code, 1, tracing)
  expect roomy.run(100) == :halted and roomy.steps == 4
  for step in [1, 2] {
    violation = next_violation(edit tight)
    expect headline(violation) == (:protected_full, "a", step, 0)
    expect blames_limit(violation, :frames, 1)
    expect tight.memory[65534] == 0
    tight.restart()
  }
}

test "each stack's frames and marks are counted apart, and a swap is never refused" {
  var code = Builder.new()
  code.place("main")
  code.set_address(:r0, "task")
  code.set(:r4, 100)
  code.new_stack(:r1, entry: :r0, label: "co", sp: :r4)
  code.mark(:r2, "done")
  code.call("f")
  code.place("done")
  code.halt()
  code.place("f")
  code.swap_stack(:r1)
  code.ret()
  code.place("task")
  code.landing("co")
  code.mark(:r3, "done")
  code.call("g")
  code.place("g")
  code.swap_stack(:r1)
  tracing = each_tracing()
  var roomy = limited(code, 1, tracing), tight = limited(code, 0, tracing)
  expect roomy.run(100) == :halted and roomy.steps == 11
  violation = next_violation(edit tight)
  expect headline(violation) == (:protected_full, "main+2", 2, 0)
  expect blames_limit(violation, :suspended_stacks, 0)
}

test "what has ended no longer counts toward the limit" {
  var code = Builder.new()
  code.place("main")
  code.set_address(:r0, "task")
  code.mark(:r1, "caught")
  code.call("f")
  code.place("caught")
  code.mark(:r1, "done")
  code.drop_mark(:r1)
  code.mark(:r1, "done")
  code.call("g")
  code.new_stack(:r2, entry: :r0, label: "co", sp: :sp)
  code.discard_stack(:r2)
  code.new_stack(:r2, entry: :r0, label: "co", sp: :sp)
  code.new_stack(:r3, entry: :r0, label: "co", sp: :sp)
  code.place("done")
  code.halt()
  code.place("f")
  code.unwind(:r1)
  code.place("g")
  code.ret()
  code.place("task")
  code.landing("co")
  code.halt()
  tracing = each_tracing()
  var roomy = limited(code, 2, tracing), tight = limited(code, 1, tracing)
  expect roomy.run(100) == :halted and roomy.steps == 13
  violation = next_violation(edit tight)
  expect headline(violation) == (:protected_full, "caught+7", 12, 0)
  expect blames_limit(violation, :suspended_stacks, 1)
}

test "a limit of 0 refuses a computed call and changes nothing, but allows a computed jump" {
  is_call = each(true, false)
  var code = Builder.new()
  code.place("main")
  code.set_address(:r0, "f")
  if is_call { code.call_computed(:r0, "fn") } else { code.jump_computed(:r0, "fn") }
  code.place("f")
  code.landing("fn")
  code.halt()
  var machine = limited(code, 0, each_tracing())
  if is_call {
    violation = next_violation(edit machine)
    expect headline(violation) == (:protected_full, "main+1", 1, 0)
    expect blames_limit(violation, :frames, 0)
    expect machine.register(:sp) == 65_536 and machine.history().is_empty()
    expect next_violation(edit machine) == violation
  } else {
    expect machine.run(100) == :halted and machine.steps == 3
  }
}

test "any other violation comes before the limit" {
  instruction = each("call", "call_computed", "new_stack")
  var code = Builder.new()
  code.place("main")
  match instruction {
    "call" => {
      code.set(:sp, 0)
      code.call("main")
    }
    "call_computed" => code.call_computed(:r0, "co")
    else => code.new_stack(:r1, entry: :r0, label: "co", sp: :sp)
  }

  var machine = limited(code, 0, each_tracing())
  expect next_violation(edit machine).kind
    == if instruction == "call" { Kind.bad_address } else { Kind.bad_landing }
}
