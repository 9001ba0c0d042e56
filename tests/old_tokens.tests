// A token from before a restart never works, and its violation says why.

import shadowcore { Builder, Kind, Machine, Tracing, Violation }
import ./helpers { each_tracing, headline, next_violation, summary }

// Stores four live tokens at 0 to 3, in the order that it makes them: a stack's, a mark on the
// first stack, the first stack's own, and a mark on the running stack. The one at 4 is spent.
fn leaving_tokens() -> Builder {
  var code = Builder.new()
  code.place("main")
  code.set_address(:r0, "task")
  code.new_stack(:r1, entry: :r0, label: "co", sp: :sp)
  code.store(:r1, :r14, 4)
  code.new_stack(:r2, entry: :r0, label: "co", sp: :sp)
  code.store(:r2, :r14, 0)
  code.mark(:r2, "done")
  code.store(:r2, :r14, 1)
  code.swap_stack(:r1)
  code.place("task")
  code.landing("co")
  code.store(:r1, :r14, 2)
  code.mark(:r2, "done")
  code.store(:r2, :r14, 3)

  // The host can have it unwind to r3, or swap to r4.
  code.jump_if_equal(:r3, :r14, "swap")
  code.unwind(:r3)
  code.place("swap")
  code.jump_if_equal(:r4, :r14, "done")
  code.swap_stack(:r4)
  code.place("done")
  code.halt()
  code
}

fn run_and_restart(tracing: Tracing?) -> Machine {
  var machine = Machine.new(leaving_tokens().finish(), memory_words: 5, tracing: tracing)
  expect machine.run(100) == :halted
  machine.restart()
  machine
}

// Has the program make its tokens again, and then use the one that it had left at this address.
fn use_leftover(take machine: Machine, address: Int) -> Violation {
  machine.set_register(if address is 1 | 3 { :r3 } else { :r4 }, machine.memory[address])
  next_violation(edit machine)
}

test "no token from before a restart works, even once the program has made its tokens again" {
  address = each(0..5)
  violation = use_leftover(run_and_restart(each_tracing()), address)
  expect violation.kind == if address is 1 | 3 { Kind.expired_mark } else { Kind.spent_token }
}

test "the tokens after a restart are new, and in the same order as a new machine's" {
  var machine = run_and_restart(each_tracing())
  first = copy machine.memory
  expect machine.run(100) == :halted
  (a, b) = (each(0..5), each(0..5))
  expect (machine.memory[a] - first[b]).abs() >= 256
  expect (machine.memory[a] < machine.memory[b]) == (first[a] < first[b])
}

test "tracing says that a restart ended a token, what made it and where it led" {
  (address, maker, target) =
    each((0, "main+3", "task"), (1, "main+5", "done"), (2, "main+7", "task"), (3, "task+2", "done"))

  violation = use_leftover(run_and_restart(Tracing {}), address)
  expect violation.cause is some(:restarted(made)) and made.at.name == maker
  expect violation.actual is :token(_, some(site)) and site.name == target
}

test "the text of a token that a restart ended" {
  expect "{use_leftover(run_and_restart(Tracing {}), 3)}".lines()[4..6] == [
    "  cause:    restarted: the token ended when the machine was restarted",
    "    it was made by the mark at task+2 (10), step 10, stack 1, before the latest restart, inside no calls",
  ]
}

test "a token that was already dead keeps its cause" {
  expect use_leftover(run_and_restart(Tracing {}), 4).cause is some(:token(token))
    and token.ended is some(ending)
    and ending.reason == :resumed
    and summary(ending.by) == (:swap_stack, "main+7", 7, 0, 0)
}

test "at a restart the marks die first and then the stacks' tokens, each with the oldest first" {
  // The second run's swap ends one more token.
  remembered = each(0..=5)
  machine = run_and_restart(Tracing { max_dead_tokens: remembered + 1 })
  for position, address in [4, 1, 3, 0, 2] {
    expect (use_leftover(machine, address).cause == :forgotten) == (position < 5 - remembered)
  }
}

// Runs a program to its halt, and again after a restart.
fn second_run(code: Builder, tracing: Tracing?) -> Violation {
  var machine = Machine.new(code.finish(), tracing: tracing)
  expect machine.run(100) == :halted
  machine.restart()
  next_violation(edit machine)
}

test "the text allows for a stack's token that only a restart ended" {
  var code = Builder.new()
  code.place("main")
  code.load(:r1, :r13, 0)
  code.jump_if_different(:r1, :r13, "use")
  code.set_address(:r0, "task")
  code.new_stack(:r1, entry: :r0, label: "co", sp: :sp)
  code.store(:r1, :r13, 0)
  code.halt()
  code.place("use")
  code.swap_stack(:r1)
  code.place("task")
  code.landing("co")
  code.halt()
  tracing = each_tracing()
  violation = second_run(code, tracing)
  expect headline(violation) == (:spent_token, "use", 7, 0)
  expect "{violation}".lines()[0].contains("restart")
  if tracing is none {
    expect "{violation}".contains("a restart empties the history")
  } else {
    expect violation.cause is some(:restarted(made))
      and summary(made) == (:new_stack, "main+3", 3, 0, 0)
      and made.before_restart
  }
}

test "the text allows for a mark that only a restart ended" {
  var code = Builder.new()
  code.place("main")
  code.load(:r1, :r13, 0)
  code.jump_if_different(:r1, :r13, "throw")
  code.mark(:r1, "done")
  code.store(:r1, :r13, 0)
  code.place("done")
  code.halt()
  code.place("throw")
  code.unwind(:r1)
  violation = second_run(code, each_tracing())
  expect headline(violation) == (:expired_mark, "throw", 6, 0)
  expect "{violation}".lines()[0].contains("restart")
}

test "a mark that was made and dropped before a restart says so of both instructions" {
  var code = Builder.new()
  code.place("main")
  code.load(:r1, :r13, 0)
  code.jump_if_different(:r1, :r13, "throw")
  code.mark(:r1, "done")
  code.store(:r1, :r13, 0)
  code.drop_mark(:r1)
  code.place("done")
  code.halt()
  code.place("throw")
  code.unwind(:r1)
  violation = second_run(code, Tracing {})
  expect headline(violation) == (:expired_mark, "throw", 7, 0)
  expect violation.cause is some(:token(token)) and token.ended?.reason == :dropped
  expect "{violation}".lines()[4..6] == [
    "    it was made by the mark at main+2 (2), step 2, stack 0, before the latest restart, inside no calls",
    "    it was ended by the drop_mark at main+4 (4), step 4, stack 0, before the latest restart, inside no calls",
  ]
}
