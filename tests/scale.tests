// The core handles large programs, and as many frames, marks and stacks as its limit allows.

import shadowcore { Builder, Machine, Tracing }
import ./helpers { each_tracing, mark_users, next_violation, summary, use_token }

const many = 100_000

test "one unwind ends a hundred thousand frames, each with a mark" {
  var code = Builder.new()
  code.mark(:r1, "caught")
  code.set(:r0, many)
  code.place("descend")
  code.mark(:r2, "caught")
  code.jump_if_equal(:r0, :r3, "throw")
  code.add_constant(:r0, :r0, -1)
  code.call("descend")
  code.place("throw")
  code.unwind(:r1)
  code.place("caught")
  code.unwind(:r2)
  var machine = Machine.new(code.finish(), memory_words: many)
  expect machine.run(4 * many + 4) == :out_of_steps and machine.calls().size == many
  violation = next_violation(edit machine)
  expect violation.kind == :expired_mark and violation.expected == :marks([])
  expect violation.calls.is_empty() and machine.register(:sp) == many
}

test "a hundred thousand stacks wait at once, and each token resumes its own" {
  var code = Builder.new()
  code.set_address(:r1, "worker")
  code.set(:r2, many)
  code.place("make")
  code.new_stack(:r0, entry: :r1, label: "entry", sp: :sp)
  code.push(:r0)
  code.jump_if_different(:sp, :r3, "make")
  code.place("resume")
  code.pop(:r0)
  code.swap_stack(:r0)
  code.jump_if_different(:sp, :r2, "resume")
  code.halt()
  code.place("worker")
  code.landing("entry")
  code.output(:sp)
  code.end_stack(:r0)
  var machine = Machine.new(code.finish(), memory_words: many)
  expect machine.run(10 * many) == :halted
  expect machine.output == List.filled_by(many, i => i + 1)
}

test "a mark works only once, however deep its frame is" {
  depth = each(1, 40, many)
  var code = Builder.new()
  code.set(:r0, depth)
  code.place("descend")
  code.jump_if_equal(:r0, :r3, "try")
  code.add_constant(:r0, :r0, -1)
  code.call("descend")
  code.place("try")
  code.mark(:r1, "after")
  use_token(edit code, each(mark_users), :r1)
  code.place("after")
  code.output(:r0)
  code.unwind(:r1)
  var machine = Machine.new(code.finish(), memory_words: many)
  violation = next_violation(edit machine, max_steps: 4 * many)
  expect violation.kind == :expired_mark and violation.calls.size == depth
  expect machine.output.size == 1
}

test "the token of a frame that has ended isn't given to any of the next two million marks" {
  var code = Builder.new()
  code.call("function")
  code.set(:r0, 20 * many)
  code.place("again")
  code.mark(:r2, "handler")
  code.jump_if_equal(:r1, :r2, "throw")
  code.drop_mark(:r2)
  code.add_constant(:r0, :r0, -1)
  code.jump_if_less(:r3, :r0, "again")
  code.place("throw")
  code.unwind(:r1)
  code.place("function")
  code.mark(:r1, "handler")
  code.ret()
  code.place("handler")
  code.halt()
  var machine = Machine.new(code.finish())
  expect next_violation(edit machine, max_steps: 101 * many).kind == :expired_mark
  expect machine.register(:r0) == 0
}

test "a host can look up each of half a million functions, as it would to fill in a table" {
  var code = Builder.new()
  for number in 0..5 * many {
    code.place("function {number}")
    code.ret()
  }

  program = code.finish()
  for number in 0..5 * many { expect program.address_of("function {number}") == number }
}

// If any of these calls searched the whole program for a name, the test would run out of time.
test "each way of using a place or a label stays quick in a large program" {
  count = 3 * many
  var code = Builder.new()
  for number in 0..count {
    code.place("function {number}")
    code.landing("label {number}")
    code.call("function {(number + 1) % count}")
  }

  var machine = Machine.new(code.finish(), memory_words: count)
  violation = next_violation(edit machine, max_steps: 3 * count)
  expect violation.calls.size == count
  for call in violation.calls {
    expect machine.program.address_of(call.to.name) == call.to.address
  }
}

// If tracing went through all of the frames or marks at each step, this would run out of time.
test "by default, tracing remembers just the latest 65,536 of the marks that one unwind ends" {
  var code = Builder.new()
  code.mark(:r1, "caught")
  code.set(:r0, many)
  code.place("descend")
  code.mark(:r2, "caught")
  code.output(:r2)
  code.call("leaf")
  code.jump_if_equal(:r0, :r3, "throw")
  code.add_constant(:r0, :r0, -1)
  code.call("descend")
  code.place("leaf")
  code.mark(:r4, "caught")
  code.ret()
  code.place("throw")
  code.unwind(:r1)
  code.place("caught")
  code.unwind(:r2)
  var machine = Machine.new(code.finish(), memory_words: many + 1, tracing: Tracing {})
  expect machine.run(9 * many) is :violation(_) and machine.output.size == many + 1
  oldest = many + 1 - 65_536
  machine.set_register(:r2, machine.output[oldest])
  expect next_violation(edit machine).cause is some(:token(token))
    and summary(token.made) == (:mark, "descend", 2 + 8 * oldest, 0, oldest)
    and token.ended is some(ending)
    and summary(ending.by) == (:unwind, "throw", machine.steps - 1, 0, many)
  machine.set_register(:r2, machine.output[oldest - 1])
  expect next_violation(edit machine).cause == :forgotten
}

// If a restart or a violation went through every slot that was ever needed, this would run out of
// time.
test "one input that leaves a hundred thousand stacks doesn't slow down those after it" {
  var code = Builder.new()
  code.set_address(:r1, "make")
  code.place("make")
  code.landing("entry")
  code.new_stack(:r2, entry: :r1, label: "entry", sp: :sp)
  code.add_constant(:r0, :r0, -1)
  code.jump_if_less(:r3, :r0, "make")
  code.swap_stack(:r3)
  var machine = Machine.new(code.finish(), tracing: each_tracing())
  machine.set_register(:r0, many)
  expect next_violation(edit machine, max_steps: 5 * many).expected is :suspended_stacks(stacks)
    and stacks.size == many
  for _ in 0..many {
    machine.restart()
    expect next_violation(edit machine).expected is :suspended_stacks([_])
  }
}
