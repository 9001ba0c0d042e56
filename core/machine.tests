import sim
import tasks
import ./builder { Builder }

// It takes months to get this far, so the test starts just short of that.
test "a machine makes 2^53 marks, and then panics before their tokens run into a stack's" {
  var code = Builder.new()
  code.set_address(:r0, "again")
  code.new_stack(:r0, entry: :r0, label: "entry", sp: :sp)
  code.place("again")
  code.landing("entry")
  code.mark(:r1, "again")
  code.unwind(:r1)
  var machine = Machine.new(code.finish())
  machine.next_mark += ((1 << 53) - 1) * 256
  expect machine.run(6) == :out_of_steps and machine.register(:r0) - machine.register(:r1) >= 256
  sim.allow_panics(1)
  expect tasks.isolated(() => {
    var full = copy machine
    full.run(1)
  }) fails tasks.StopReport { .. }
}
