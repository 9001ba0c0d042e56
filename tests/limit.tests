// One limit bounds a stack's frames, a stack's marks and the suspended stacks, each counted apart.

import shadowcore { Builder, Machine, Violation }
import ./helpers { each_tracing }

// Runs a program that leaks on a machine of 100 words, and returns the violation and sp.
fn leak(code: Builder) -> (Violation, Int) {
  var machine = Machine.new(code.finish(), memory_words: 100, tracing: each_tracing())
  :violation(violation) = machine.run(100_000_000) else panic("the leak wasn't stopped")
  expect violation.kind.name == "protected_full" and violation.cause is none
  (violation, machine.register(:sp))
}

test "a loop that forgets to drop its mark is stopped" {
  var code = Builder.new()
  code.place("main")
  code.mark(:r1, "main")
  code.jump("main")
  (violation, _) = leak(code)
  expect (violation.at.name, violation.step) == ("main", 2_097_152)
}

test "a loop that pops its return address is stopped" {
  var code = Builder.new()
  code.place("main")
  code.call("f")
  code.place("f")
  code.pop(:r0)
  code.jump("main")
  (violation, sp) = leak(code)
  expect (violation.at.name, violation.step) == ("main", 3_145_728)
  expect violation.calls.size == 1_048_576 and sp == 100
}

test "a loop that forgets its stacks is stopped" {
  var code = Builder.new()
  code.place("main")
  code.set_address(:r0, "task")
  code.place("again")
  code.new_stack(:r1, entry: :r0, label: "co", sp: :sp)
  code.jump("again")
  code.place("task")
  code.landing("co")
  code.halt()
  (violation, _) = leak(code)
  expect (violation.at.name, violation.step) == ("again", 2_097_153)
}
