// A suspended stack's memory follows what it holds now, and not the most that it has held.

import shadowcore { Builder, Machine, Tracing }
import tasks
import ./helpers { each_tracing }

// Starts this many coroutines at "task", one after another, and leaves each one suspended.
fn starting_tasks(count: Int) -> Builder {
  var code = Builder.new()
  code.place("main")
  code.set_address(:r1, "task")
  code.set(:r14, count)
  code.place("again")
  code.new_stack(:r0, entry: :r1, label: "co", sp: :sp)
  code.swap_stack(:r0)
  code.add_constant(:r14, :r14, -1)
  code.jump_if_less(:r13, :r14, "again")
  code.halt()
  code.place("task")
  code.landing("co")
  code
}

// Runs a program to its halt, and returns its steps. The test fails if it takes more memory.
fn steps_within(megabytes: Int, code: Builder, tracing: Tracing?) -> Int {
  program = code.finish()
  tasks.isolated(limits: tasks.Limits { memory: megabytes * 1_000_000 }, () => {
    var machine = Machine.new(program, tracing: tracing)
    expect machine.run(100_000_000) == :halted
    machine.steps
  })
}

test "coroutines keep no memory for calls that have returned" {
  set_time_limit(120s)
  var code = starting_tasks(2000)
  code.set(:r2, 10_000)
  code.call("down")
  code.swap_stack(:r0)
  code.place("down")
  code.add_constant(:r2, :r2, -1)
  code.jump_if_equal(:r2, :r13, "up")
  code.call("down")
  code.place("up")
  code.ret()
  expect steps_within(100, code, each_tracing()) == 80_014_002
}

test "coroutines keep no memory for marks that were dropped" {
  set_time_limit(120s)
  var code = starting_tasks(2000)
  code.set(:r2, 10_000)
  code.mark(:r3, "out")
  code.place("down")
  code.mark(:r4, "out")
  code.add_constant(:r2, :r2, -1)
  code.jump_if_less(:r13, :r2, "down")
  code.drop_mark(:r3)
  code.place("out")
  code.swap_stack(:r0)
  expect steps_within(100, code, each_tracing()) == 60_018_002
}
