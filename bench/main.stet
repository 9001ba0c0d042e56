// Times the core on each kind of control flow, and at large sizes, with tracing off and then on.

import shadowcore { Builder, Machine, Tracing }

// Repeats some instructions and then halts. It counts down in r14, and r13 has to stay 0.
fn repeat(edit code: Builder, times: Int, body: fn(edit Builder)) {
  code.set(:r14, times)
  code.place("repeat")
  body(edit code)
  code.add_constant(:r14, :r14, -1)
  code.jump_if_less(:r13, :r14, "repeat")
  code.halt()
}

fn arithmetic() -> Builder {
  var code = Builder.new()
  repeat(edit code, 50_000_000, (edit body) => {
    body.multiply(:r0, :r14, :r14)
    body.bit_xor(:r1, :r1, :r0)
  })

  code
}

fn fibonacci() -> Builder {
  var code = Builder.new()
  code.set(:r0, 35)
  code.set(:r2, 2)
  code.call("fibonacci")
  code.halt()
  code.place("fibonacci")  // Adds the r0'th number to r1.
  code.jump_if_less(:r0, :r2, "small")
  code.push(:r0)
  code.add_constant(:r0, :r0, -1)
  code.call("fibonacci")
  code.pop(:r0)
  code.add_constant(:r0, :r0, -2)
  code.call("fibonacci")
  code.ret()
  code.place("small")
  code.add(:r1, :r1, :r0)
  code.ret()
  code
}

fn exceptions() -> Builder {
  var code = Builder.new()
  code.set_address(:r1, "method")
  repeat(edit code, 20_000_000, (edit body) => {
    body.mark(:r0, "caught")
    body.call_computed(:r1, "method")
    body.place("caught")
  })

  code.place("method")
  code.landing("method")
  code.call("throw")
  code.place("throw")
  code.unwind(:r0)
  code
}

fn swaps() -> Builder {
  var code = Builder.new()
  code.set_address(:r0, "partner")
  code.new_stack(:r0, entry: :r0, label: "entry", sp: :sp)
  repeat(edit code, 20_000_000, (edit body) => body.swap_stack(:r0))
  code.place("partner")
  code.landing("entry")
  code.place("again")
  code.swap_stack(:r0)
  code.jump("again")
  code
}

// Leaves a million coroutines suspended, each inside a call.
fn many_stacks() -> Builder {
  var code = Builder.new()
  code.set_address(:r1, "worker")
  repeat(edit code, 1_000_000, (edit body) => {
    body.new_stack(:r0, entry: :r1, label: "entry", sp: :r14)
    body.swap_stack(:r0)
  })

  code.place("worker")
  code.landing("entry")
  code.call("yield")
  code.place("yield")
  code.swap_stack(:r0)
  code
}

// A coroutine goes this many calls deep between yields, and returns from them all.
fn dives(depth: Int) -> Builder {
  var code = Builder.new()
  code.set_address(:r0, "diver")
  code.new_stack(:r0, entry: :r0, label: "entry", sp: :sp)
  repeat(edit code, 20_000_000 / depth, (edit body) => body.swap_stack(:r0))
  code.place("diver")
  code.landing("entry")
  code.place("again")
  code.set(:r2, depth)
  code.call("down")
  code.swap_stack(:r0)
  code.jump("again")
  code.place("down")
  code.add_constant(:r2, :r2, -1)
  code.jump_if_equal(:r2, :r13, "up")
  code.call("down")
  code.place("up")
  code.ret()
  code
}

// Recurses until memory runs out, so the violation has a million calls to explain.
fn overflow() -> Builder {
  var code = Builder.new()
  code.place("forever")
  code.call("forever")
  code
}

// Stores in a loop, inside this many calls.
fn stores(depth: Int) -> Builder {
  var code = Builder.new()
  code.set(:r0, depth)
  code.place("descend")
  code.jump_if_equal(:r0, :r13, "bottom")
  code.add_constant(:r0, :r0, -1)
  code.call("descend")
  code.place("bottom")
  repeat(edit code, 20_000_000, (edit body) => body.store(:r14, :r0))
  code
}

fn time(name: Str, code: Builder) {
  time_once(name, code, none)
  time_once("{name}, traced", code, Tracing {})
}

fn time_once(name: Str, code: Builder, tracing: Tracing?) {
  var machine = Machine.new(code.finish(), memory_words: 1_000_000, tracing: tracing)
  start = Clock.monotonic()
  outcome = machine.run(1_000_000_000)
  elapsed = Clock.monotonic() - start
  ending = match outcome {
    :halted => "halted"
    :out_of_steps => "out of steps"
    :violation(violation) => violation.kind.name
  }

  each_step = (elapsed.float_seconds() * 1e9 / F64(machine.steps)).to_fixed(1)
  steps = machine.steps.with_noun("step")
  Console.print("{name}: {ending} after {steps} in {elapsed.ms()} ms, {each_step} ns each")
}

// Runs a short program and restarts it, a million times.
fn time_restarts(memory_words: Size) {
  var code = Builder.new()
  code.call("function")
  code.place("function")
  code.halt()
  var machine = Machine.new(code.finish(), memory_words)
  start = Clock.monotonic()
  for _ in 0..1_000_000 {
    _ = machine.run(10)
    machine.restart()
  }

  each_run = ((Clock.monotonic() - start).float_seconds() * 1e9 / F64(machine.steps)).to_fixed(1)
  Console.print("restarts with {memory_words.with_noun("word")}: {each_run} ns each")
}

fn main() {
  time("arithmetic", arithmetic())
  time("fibonacci", fibonacci())
  time("exceptions", exceptions())
  time("swaps", swaps())
  time("many stacks", many_stacks())
  for depth in [10, 20, 100, 10_000, 1_000_000] { time("dives to depth {depth}", dives(depth)) }
  time("overflow", overflow())
  for depth in [0, 1, 8, 100_000] { time("stores at depth {depth}", stores(depth)) }
  for memory_words in [200, 10_000_000] { time_restarts(memory_words) }
}
