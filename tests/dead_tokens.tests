// The text about a dead token is true however it ended, with tracing on or off.

import shadowcore { Builder, Machine, Tracing, Violation }
import ./helpers { each_tracing, headline, next_violation, summary }

// Runs a program to its halt, and again after a restart.
fn second_run(code: Builder, tracing: Tracing?) -> Violation {
  var machine = Machine.new(code.finish(), tracing: tracing)
  expect machine.run(100) == :halted
  machine.restart()
  next_violation(edit machine)
}

test "a stack's token that only a restart ended" {
  var code = Builder.new()
  code.place("main")
  code.load(:r1, :r13, 0)
  code.jump_if_different(:r1, :r13, "use")
  code.set_address(:r0, "task")
  code.new_stack(:r1, entry: :r0, label: "co", sp: :sp)
  code.store(:r1, :r13, 0)
  code.halt()
  code.place("use")
  code.swap_stack(:r1)
  code.place("task")
  code.landing("co")
  code.halt()
  tracing = each_tracing()
  violation = second_run(code, tracing)
  expect headline(violation) == (:spent_token, "use", 7, 0)
  expect "{violation}".lines()[0].contains("restart")
  if tracing is none {
    expect "{violation}".contains("a restart empties the history")
  } else {
    expect violation.cause is some(:restarted(made))
      and summary(made) == (:new_stack, "main+3", 3, 0, 0)
      and made.before_restart
  }
}

test "a mark that only a restart ended" {
  var code = Builder.new()
  code.place("main")
  code.load(:r1, :r13, 0)
  code.jump_if_different(:r1, :r13, "throw")
  code.mark(:r1, "done")
  code.store(:r1, :r13, 0)
  code.place("done")
  code.halt()
  code.place("throw")
  code.unwind(:r1)
  violation = second_run(code, each_tracing())
  expect headline(violation) == (:expired_mark, "throw", 6, 0)
  expect "{violation}".lines()[0].contains("restart")
}

test "a mark that ended with its stack" {
  var code = Builder.new()
  code.place("main")
  code.set_address(:r0, "task")
  code.new_stack(:r1, entry: :r0, label: "co", sp: :sp)
  code.swap_stack(:r1)
  code.unwind(:r2)
  code.place("task")
  code.landing("co")
  code.mark(:r2, "out")
  code.end_stack(:r1)
  code.place("out")
  code.halt()
  var machine = Machine.new(code.finish(), tracing: each_tracing())
  violation = next_violation(edit machine)
  expect headline(violation) == (:expired_mark, "main+3", 6, 0)
  expect "{violation}".lines()[0].contains("its stack")
}
