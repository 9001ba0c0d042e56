// Making, using and dropping marks on one stack.

import shadowcore { Builder, Site, Waiting }
import ./helpers { machine_for, mark_users, next_violation, output_of, use_token, violation_of }

test "unwinding ends several frames and restores sp, and the marked frame still returns" {
  var code = Builder.new()
  code.call("guarded")
  code.output(:r2)
  code.halt()
  code.place("guarded")
  code.mark(:r1, "caught")
  code.set(:r0, each(1, 2, 20))
  code.call("descend")
  code.halt()
  code.place("caught")
  code.set(:r2, 99)
  code.ret()
  code.place("descend")
  code.push(:r0)
  code.add_constant(:r0, :r0, -1)
  code.jump_if_equal(:r0, :r2, "throw")
  code.call("descend")
  code.place("throw")
  code.unwind(:r1)
  var machine = machine_for(code)
  expect machine.run(1000) == :halted and machine.output == [99]
  expect machine.register(:sp) == 64 and machine.calls().is_empty()
}

test "a mark can be used only once" {
  var code = Builder.new()
  code.mark(:r1, "again")
  code.place("again")
  code.output(:r0)
  code.unwind(:r1)
  var machine = machine_for(code)
  expect next_violation(edit machine).kind == :expired_mark and machine.output.size == 2
}

test "a mark ends with its frame, even if the same call is then made again" {
  var code = Builder.new()
  code.place("main")
  code.call("function")
  code.jump("main")
  code.place("function")
  code.jump_if_different(:r1, :r0, "second time")
  code.mark(:r1, "handler")
  code.ret()
  code.place("second time")
  code.mark(:r2, "handler")
  code.unwind(:r1)
  code.place("handler")
  code.halt()
  var machine = machine_for(code)
  violation = next_violation(edit machine)
  expect violation.kind == :expired_mark and violation.calls.size == 1
  expect violation.expected == :marks([
    Waiting { token: machine.register(:r2), target: Site { address: 7, name: "handler" } },
  ])
}

test "a mark outlives the calls that its frame makes" {
  var code = Builder.new()
  code.mark(:r1, "caught")
  code.call("function")
  code.unwind(:r1)
  code.place("function")
  code.mark(:r2, "function")
  code.ret()
  code.place("caught")
  code.halt()
  expect output_of(code) == []
}

test "a handler can throw again to an outer mark" {
  var code = Builder.new()
  code.mark(:r1, "outer")
  code.call("function")
  code.place("outer")
  code.output(:sp)
  code.halt()
  code.place("function")
  code.mark(:r2, "inner")
  code.unwind(:r2)
  code.place("inner")
  code.output(:sp)
  code.unwind(:r1)
  expect output_of(code) == [63, 64]
}

test "using or dropping a mark ends the marks that were made after it" {
  var code = Builder.new()
  code.mark(:r1, "after")
  code.mark(:r2, "after")
  use_token(edit code, each(mark_users), :r1)
  code.place("after")
  code.unwind(each(:r1, :r2))
  violation = violation_of(code)
  expect violation.kind == :expired_mark and violation.step == 3
}

test "a frame that was unwound can't be returned from" {
  var code = Builder.new()
  code.mark(:r1, "caught")
  code.call("throw")
  code.place("throw")
  code.unwind(:r1)
  code.place("caught")
  code.add_constant(:sp, :sp, -1)  // The ordinary copy is still in memory.
  code.ret()
  expect violation_of(code).kind == :return_without_call
}
