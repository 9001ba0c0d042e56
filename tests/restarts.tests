// A restart begins the program again, and keeps memory and the count of steps. What becomes of its
// tokens is in old_tokens.tests, and of its writers in return_causes.tests.

import shadowcore { Builder, Machine, Register, Tracing }
import ./helpers { each_tracing, headline, next_violation, summary }

// Adds 1 to word 100, and outputs it.
fn counter() -> Builder {
  var code = Builder.new()
  code.place("main")
  code.load(:r0, :r1, 100)
  code.add_constant(:r0, :r0, 1)
  code.store(:r0, :r1, 100)
  code.output(:r0)
  code.halt()
  code
}

test "a program that has halted runs again, on the memory that it left" {
  var machine = Machine.new(counter().finish())
  if each(false, true) { machine.restart() }
  expect machine.run(100) == :halted and machine.output == [1] and machine.steps == 4
  for _ in 0..each(1, 2) { machine.restart() }
  expect machine.pc == 0 and machine.register(:r0) == 0 and machine.output.is_empty()
  expect machine.memory[100] == 1 and machine.steps == 4
  expect machine.run(100) == :halted and machine.output == [2] and machine.steps == 8
}

test "a restart keeps any memory, and clears every register but sp" (memory: List<Int>) {
  var machine = Machine.new(counter().finish(), memory_words: 3)
  machine.memory = memory
  for register in Register.all { machine.set_register(register, -1) }
  machine.restart()
  expect machine.memory == memory and machine.register(:sp) == memory.size
  expect Register.all.all(register => register == :sp or machine.register(register) == 0)
}

// If a restart copied or searched memory, this would run out of time.
test "a hundred thousand restarts are quick with ten million words of memory" {
  var machine = Machine.new(counter().finish(), memory_words: 10_000_000, tracing: each_tracing())
  for _ in 0..100_000 {
    expect machine.run(100) == :halted
    machine.restart()
  }

  expect machine.memory[100] == 100_000 and machine.steps == 400_000
  machine.memory.truncate(200)
  machine.restart()
  expect machine.register(:sp) == 200
}

// Overwrites its return address with word 100, unless that's 0.
fn overwriting() -> Builder {
  var code = Builder.new()
  code.place("main")
  code.call("f")
  code.halt()
  code.place("f")
  code.load(:r0, :r1, 100)
  code.jump_if_equal(:r0, :r1, "done")
  code.store(:r0, :sp, 0)
  code.place("done")
  code.ret()
  code
}

test "a program that was refused starts again with no calls or history" {
  var machine = Machine.new(overwriting().finish())
  machine.memory[100] = 9
  violation = next_violation(edit machine)
  expect headline(violation) == (:return_mismatch, "done", 4, 0)
  machine.memory[100] = 0
  machine.restart()
  expect machine.calls().is_empty() and machine.history().is_empty()
  expect machine.register(:sp) == 65_536 and machine.memory[65_535] == 9
  expect machine.run(100) == :halted and machine.steps == 8
}

test "tracing stays on after a restart" {
  var machine = Machine.new(overwriting().finish(), tracing: Tracing {})
  machine.memory[100] = 9
  expect next_violation(edit machine).step == 4
  machine.restart()
  violation = next_violation(edit machine)
  expect headline(violation) == (:return_mismatch, "done", 8, 0)
  expect violation.history.map(event => (event.action, event.step)) == [(:call, 4)]
  expect violation.cause is some(:overwritten(bad_return))
    and (bad_return.sp, bad_return.saved_at) == (65_535, 65_535)
    and bad_return.writer is some(:instruction(writer))
    and summary(writer) == (:store, "f+2", 7, 0, 1)
}

test "the history keeps its size" {
  size = each(0..3)
  var machine = Machine.new(overwriting().finish(), history_size: size)
  expect machine.run(100) == :halted
  machine.restart()
  expect machine.run(100) == :halted
  expect machine.history().map(event => event.step) == [4, 7].last_items(size)
}

test "a call that ran out of steps can't be returned from after a restart" {
  var code = Builder.new()
  code.place("main")
  code.load(:r0, :r1, 100)
  code.jump_if_different(:r0, :r1, "leave")
  code.call("spin")
  code.place("leave")
  code.ret()
  code.place("spin")
  code.jump("spin")
  var machine = Machine.new(code.finish())
  expect machine.run(10) == :out_of_steps and machine.calls().size == 1
  machine.memory[100] = 1
  machine.restart()
  violation = next_violation(edit machine)
  expect headline(violation) == (:return_without_call, "leave", 12, 0)
}

test "a restart ends the suspended stacks, and numbers stacks from the start" {
  var code = Builder.new()
  code.place("main")
  code.set_address(:r0, "task")
  code.set(:r3, 1000)
  code.new_stack(:r1, entry: :r0, label: "co", sp: :r3)
  code.swap_stack(:r1)
  code.halt()
  code.place("task")
  code.landing("co")
  code.swap_stack(:r5)
  var machine = Machine.new(code.finish(), tracing: each_tracing())
  for step in [5, 10] {
    violation = next_violation(edit machine)
    expect headline(violation) == (:not_a_token, "task+1", step, 1)
    expect violation.history.map(event => event.stack) == [0, 0]
    expect violation.expected is :suspended_stacks([waiting]) and waiting.target.name == "main+4"
    machine.restart()
  }
}
