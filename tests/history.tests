// The latest events, which a machine keeps to explain a violation with.

import shadowcore { Builder, Machine, Register, Site }
import ./helpers { next_violation, violation_of }

test "the history has the latest events, whatever its size" {
  history_size = each(0..12)
  calls = each(0..6)
  var code = Builder.new()
  for _ in 0..calls { code.call("function") }
  code.halt()
  code.place("function")
  code.ret()
  var machine = Machine.new(code.finish(), history_size: history_size)
  expect machine.run(100) == :halted
  oldest = max(0, 2 * calls - history_size)
  expect machine.history().map(event => event.step)
    == List.filled_by(2 * calls - oldest, i => oldest + i)
}

test "a violation has the calls and returns that led to it" {
  var code = Builder.new()
  code.place("main")
  code.call("function")
  code.place("function")
  code.ret()
  history = violation_of(code).history
  expect history.map(event => (event.action, event.from.name, event.to.name))
    == [(:call, "main", "function"), (:ret, "function", "function")]
  expect history.all(event => event.token is none)
}

test "a dead token's target is given for as long as the history has it" {
  history_size = each(2, 3)
  var code = Builder.new()
  code.mark(:r1, "handler")
  code.drop_mark(:r1)
  code.call("function")
  code.unwind(:r1)
  code.place("function")
  code.ret()
  code.place("handler")
  code.halt()
  var machine = Machine.new(code.finish(), history_size: history_size)
  violation = next_violation(edit machine)
  target: Site? = if history_size == 3 { Site { address: 5, name: "handler" } } else { none }
  expect violation.actual == :token(machine.register(:r1), target)
}

test "each kind of event says which stack it was on, and where it or its token led" {
  var code = Builder.new()
  code.mark(:r1, "dropped")
  code.drop_mark(:r1)
  code.place("dropped")
  code.mark(:r2, "caught")
  code.unwind(:r2)
  code.place("caught")
  code.set_address(:r0, "worker")
  code.new_stack(:r3, entry: :r0, label: "entry", sp: :sp)
  code.discard_stack(:r3)
  code.new_stack(:r4, entry: :r0, label: "entry", sp: :sp)
  code.move(:r5, :r4)
  code.swap_stack(:r5)
  code.place("back")
  code.halt()
  code.place("worker")
  code.landing("entry")
  code.set_address(:r0, "last")
  code.jump_computed(:r0, "exit")
  code.place("last")
  code.landing("exit")
  code.move(:r6, :r5)
  code.end_stack(:r5)
  var machine = Machine.new(code.finish())
  expect machine.run(100) == :halted
  history = machine.history()
  expect history.map(event => (event.stack, event.action, event.to.name)) == [
    (0, :mark, "dropped"),
    (0, :drop_mark, "dropped"),
    (0, :mark, "caught"),
    (0, :unwind, "caught"),
    (0, :new_stack, "worker"),
    (0, :discard_stack, "worker"),
    (0, :new_stack, "worker"),
    (0, :swap_stack, "worker"),
    (2, :jump_computed, "last"),
    (2, :end_stack, "back"),
  ]
  expect history.filter_map(event => event.token)
    == [Register.r1, :r1, :r2, :r2, :r3, :r3, :r4, :r4, :r6].map(each => machine.register(each))
}
