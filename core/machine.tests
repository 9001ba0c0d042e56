import sim
import tasks
import ./builder { Builder }

// It takes months to get this far, so the test starts just short of that.
test "a machine makes 2^53 marks, and then panics before their tokens run into a stack's" {
  var code = Builder.new()
  code.set_address(:r0, "again")
  code.new_stack(:r0, entry: :r0, label: "entry", sp: :sp)
  code.place("again")
  code.landing("entry")
  code.mark(:r1, "again")
  code.unwind(:r1)
  var machine = Machine.new(code.finish())
  machine.next_mark += ((1 << 53) - 1) * 256
  expect machine.run(6) == :out_of_steps and machine.register(:r0) - machine.register(:r1) >= 256
  sim.allow_panics(1)
  expect tasks.isolated(() => {
    var full = copy machine
    full.run(1)
  }) fails tasks.StopReport { .. }
}

test "the tracer keeps nothing for stacks that have ended, apart from the latest dead tokens" {
  var code = Builder.new()
  code.set_address(:r0, "worker")
  code.place("again")
  for is_discarded in [true, false] {
    code.new_stack(:r1, entry: :r0, label: "entry", sp: :sp)
    code.swap_stack(:r1)
    if is_discarded { code.discard_stack(:r1) } else { code.swap_stack(:r1) }
  }

  code.jump("again")
  code.place("worker")
  code.landing("entry")
  code.call("work")
  code.place("work")
  code.mark(:r2, "work")
  code.swap_stack(:r1)
  code.end_stack(:r1)
  var machine = Machine.new(code.finish(), tracing: Tracing { max_dead_tokens: 5 })
  expect machine.run(1 + 16 * 1000) == :out_of_steps and machine.pc == 1
  tracer = machine.tracer else panic("it's tracing")
  expect tracer.live.is_empty() and tracer.suspended.is_empty() and tracer.saved_at.is_empty()
  expect tracer.dead.size() == 5 and tracer.writes.size == 1
}
