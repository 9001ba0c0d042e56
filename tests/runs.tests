// How a host divides the work into runs makes no difference to the program.

import shadowcore { Builder, Machine, Tracing }
import ./helpers { machine_for, output_of }

fn countdown() -> Builder {
  var code = Builder.new()
  code.set(:r0, 3)
  code.place("again")
  code.output(:r0)
  code.add_constant(:r0, :r0, -1)
  code.jump_if_less(:r1, :r0, "again")
  code.halt()
  code
}

expect output_of(countdown()) == [3, 2, 1]

test "a run that's out of steps carries on in the next" {
  var machine = machine_for(countdown())
  expect machine.run(0) == :out_of_steps and machine.steps == 0
  expect machine.run(5) == :out_of_steps and machine.output == [3, 2]
  expect machine.run(100) == :halted and machine.output == [3, 2, 1] and machine.steps == 10
  expect machine.run(100) == :halted and machine.steps == 10
}

// Swaps back and forth with a coroutine, while both stacks have a frame and the first has a mark.
// It then throws, returns and halts.
fn taking_turns(turns: Int) -> Builder {
  var code = Builder.new()
  code.set_address(:r1, "coroutine")
  code.set(:r2, 32)
  code.new_stack(:r1, entry: :r1, label: "entry", sp: :r2)
  code.set(:r0, turns)
  code.call("function")
  code.output(:sp)
  code.halt()
  code.place("function")
  code.mark(:r3, "caught")
  code.place("again")
  code.call("switch")
  code.add_constant(:r0, :r0, -1)
  code.jump_if_less(:r4, :r0, "again")
  code.unwind(:r3)
  code.place("caught")
  code.ret()
  code.place("coroutine")
  code.landing("entry")
  code.call("switch")
  code.jump("coroutine")
  code.place("switch")
  code.swap_stack(:r1)
  code.ret()
  code
}

// Runs a program to its halt, with a run of no steps before each slice.
fn run_in_slices(edit machine: Machine, slice: Size) {
  loop {
    expect machine.run(0) == :out_of_steps
    before = machine.steps
    outcome = machine.run(slice)
    if outcome == :halted { return }
    expect outcome == :out_of_steps and machine.steps == before + slice
  }
}

test "runs of any length, with empty ones between them, add up to one whole run" {
  var whole = machine_for(taking_turns(3)), sliced = machine_for(taking_turns(3))
  expect whole.run(1000) == :halted and whole.output == [64]
  run_in_slices(edit sliced, each(1..12))
  expect (sliced.pc, sliced.steps, sliced.output) == (whole.pc, whole.steps, whole.output)
  expect sliced.memory == whole.memory and sliced.history() == whole.history()
}

test "tracing changes nothing that a program does, in runs of any length" {
  program = taking_turns(3).finish()
  var plain = Machine.new(program), traced = Machine.new(program, tracing: Tracing {})
  expect plain.run(1000) == :halted
  run_in_slices(edit traced, each(1..12))
  expect (traced.pc, traced.steps, traced.output) == (plain.pc, plain.steps, plain.output)
  expect traced.memory == plain.memory and traced.history() == plain.history()
}

test "frames, marks and tokens last through millions of steps" {
  var machine = machine_for(taking_turns(600_000))
  run_in_slices(edit machine, 1_000_003)
  expect machine.output == [64] and machine.steps > 6_000_000
}

test "a copy of a machine has its own tokens to spend" {
  var first = machine_for(taking_turns(3))
  expect first.run(10) == :out_of_steps
  var second = copy first
  expect first.run(1000) == :halted and second.steps == 10
  expect second.run(1000) == :halted and second.history() == first.history()
}
