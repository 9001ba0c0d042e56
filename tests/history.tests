import shadowcore { Builder, Machine, Site }
import ./helpers { next_violation, violation_of }

test "the history has the latest events, whatever its size" {
  history_size = each(0..12)
  calls = each(0..6)
  var code = Builder.new()
  for _ in 0..calls { code.call("function") }
  code.halt()
  code.place("function")
  code.ret()
  var machine = Machine.new(code.finish(), history_size: history_size)
  expect machine.run(100) == :halted
  oldest = max(0, 2 * calls - history_size)
  expect machine.history().map(event => event.step)
    == List.filled_by(2 * calls - oldest, i => oldest + i)
}

test "a violation has the calls and returns that led to it" {
  var code = Builder.new()
  code.place("main")
  code.call("function")
  code.place("function")
  code.ret()
  history = violation_of(code).history
  expect history.map(event => (event.action, event.from.name, event.to.name))
    == [(:call, "main", "function"), (:ret, "function", "function")]
  expect history.all(event => event.token is none)
}

test "a dead token's target is given for as long as the history has it" {
  history_size = each(2, 3)
  var code = Builder.new()
  code.mark(:r1, "handler")
  code.drop_mark(:r1)
  code.call("function")
  code.unwind(:r1)
  code.place("function")
  code.ret()
  code.place("handler")
  code.halt()
  var machine = Machine.new(code.finish(), history_size: history_size)
  violation = next_violation(edit machine)
  target: Site? = if history_size == 3 { Site { address: 5, name: "handler" } } else { none }
  expect violation.actual == :token(machine.register(:r1), target)
}
