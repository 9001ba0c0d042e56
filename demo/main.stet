// Tries some of a language runtime's control flow on the core: first as it should be written, and
// then with four mistakes that an ordinary processor would let through.

import shadowcore { Builder, Machine }

// A generator yields 1, 2 and 3 from inside a helper, and then throws 99. An exception can't cross
// stacks, so the generator catches it and ends, and its consumer throws it again.
// r0 holds the value, r1 the other stack's token, and r2 and r3 the two stacks' marks.
fn throwing_generator() -> Builder {
  var code = Builder.new()
  code.place("main")
  code.mark(:r2, "main.catch")
  code.set_address(:r1, "generator")
  code.set(:r4, 1000)  // The generator's ordinary stack grows down from here.
  code.new_stack(:r1, entry: :r1, label: "coroutine", sp: :r4)
  code.place("main.loop")
  code.call("next")
  code.output(:r0)
  code.jump("main.loop")
  code.place("main.catch")
  code.output(:r0)
  code.halt()

  code.place("next")
  code.swap_stack(:r1)
  code.set(:r4, 0)
  code.jump_if_equal(:r1, :r4, "next.throw")  // A stack that has ended leaves 0 for its token.
  code.ret()
  code.place("next.throw")
  code.unwind(:r2)

  code.place("generator")
  code.landing("coroutine")
  code.mark(:r3, "generator.catch")
  for value in 1..=3 {
    code.set(:r0, value)
    code.call("yield")
  }

  code.call("throw")
  code.place("generator.catch")
  code.end_stack(:r1)

  code.place("yield")
  code.swap_stack(:r1)
  code.ret()

  code.place("throw")
  code.set(:r0, 99)
  code.unwind(:r3)
  code
}

// A function writes one word past a buffer of two, and hits its return address.
fn buffer_overflow() -> Builder {
  var code = Builder.new()
  code.place("main")
  code.call("read_name")
  code.halt()

  code.place("read_name")
  code.add_constant(:sp, :sp, -2)
  code.set_address(:r0, "grant_access")
  for offset in 0..=2 { code.store(:r0, :sp, offset) }
  code.add_constant(:sp, :sp, 2)
  code.ret()

  code.place("grant_access")
  code.halt()
  code
}

// A table of methods has a function of the wrong type.
fn confused_method() -> Builder {
  var code = Builder.new()
  code.place("main")
  code.set_address(:r0, "destroy")
  code.call_computed(:r0, "object -> int")
  code.halt()

  code.place("destroy")
  code.landing("object -> void")
  code.ret()
  code
}

// setjmp is an ordinary function here, so its frame has ended by the time of the longjmp.
fn late_longjmp() -> Builder {
  var code = Builder.new()
  code.place("main")
  code.call("setjmp")
  code.call("longjmp")
  code.halt()

  code.place("setjmp")
  code.mark(:r0, "setjmp.return")
  code.place("setjmp.return")
  code.ret()

  code.place("longjmp")
  code.unwind(:r0)
  code
}

// A continuation is kept, and called a second time.
fn reused_continuation() -> Builder {
  var code = Builder.new()
  code.place("main")
  code.set_address(:r0, "worker")
  code.set(:r1, 1000)
  code.new_stack(:r0, entry: :r0, label: "coroutine", sp: :r1)
  code.move(:r2, :r0)
  code.swap_stack(:r0)
  code.swap_stack(:r2)
  code.halt()

  code.place("worker")
  code.landing("coroutine")
  code.swap_stack(:r0)
  code.end_stack(:r0)
  code
}

fn show(title: Str, code: Builder) {
  var machine = Machine.new(code.finish())
  Console.print("== {title}")
  match machine.run(10_000) {
    :halted => Console.print("halted, with the output {machine.output}")
    :out_of_steps => Console.print("still running")
    :violation(violation) => Console.print("{violation}")
  }
}

fn main() {
  show("A generator that throws", throwing_generator())
  show("A buffer overflow", buffer_overflow())
  show("A method of the wrong type", confused_method())
  show("A longjmp to a frame that has ended", late_longjmp())
  show("A continuation that's called twice", reused_continuation())
}
