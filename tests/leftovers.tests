// What becomes of the tokens and words that a program leaves in memory before a restart.

import shadowcore { Builder, Culprit, Kind, Machine, Tracing, Violation }
import ./helpers { each_tracing, headline, next_violation, summary, traced }

// Stores four live tokens at 0 to 3, in the order that it makes them: a stack's, a mark on the
// first stack, the first stack's own, and a mark on the running stack. The one at 4 is spent.
fn leaving_tokens() -> Builder {
  var code = Builder.new()
  code.place("main")
  code.set_address(:r0, "task")
  code.new_stack(:r1, entry: :r0, label: "co", sp: :sp)
  code.store(:r1, :r14, 4)
  code.new_stack(:r2, entry: :r0, label: "co", sp: :sp)
  code.store(:r2, :r14, 0)
  code.mark(:r2, "done")
  code.store(:r2, :r14, 1)
  code.swap_stack(:r1)
  code.place("task")
  code.landing("co")
  code.store(:r1, :r14, 2)
  code.mark(:r2, "done")
  code.store(:r2, :r14, 3)

  // The host can have it unwind to r3, or swap to r4.
  code.jump_if_equal(:r3, :r14, "swap")
  code.unwind(:r3)
  code.place("swap")
  code.jump_if_equal(:r4, :r14, "done")
  code.swap_stack(:r4)
  code.place("done")
  code.halt()
  code
}

fn run_and_restart(tracing: Tracing?) -> Machine {
  var machine = Machine.new(leaving_tokens().finish(), memory_words: 5, tracing: tracing)
  expect machine.run(100) == :halted
  machine.restart()
  machine
}

// Has the program make its tokens again, and then use the one that it had left at this address.
fn use_leftover(take machine: Machine, address: Int) -> Violation {
  machine.set_register(if address is 1 | 3 { :r3 } else { :r4 }, machine.memory[address])
  next_violation(edit machine)
}

test "no token from before a restart works, even once the program has made its tokens again" {
  address = each(0..5)
  violation = use_leftover(run_and_restart(each_tracing()), address)
  expect violation.kind == if address is 1 | 3 { Kind.expired_mark } else { Kind.spent_token }
}

test "the tokens after a restart are new, and in the same order as a new machine's" {
  var machine = run_and_restart(each_tracing())
  first = copy machine.memory
  expect machine.run(100) == :halted
  (a, b) = (each(0..5), each(0..5))
  expect (machine.memory[a] - first[b]).abs() >= 256
  expect (machine.memory[a] < machine.memory[b]) == (first[a] < first[b])
}

test "tracing says that a restart ended a token, what made it and where it led" {
  (address, maker, target) =
    each((0, "main+3", "task"), (1, "main+5", "done"), (2, "main+7", "task"), (3, "task+2", "done"))

  violation = use_leftover(run_and_restart(Tracing {}), address)
  expect violation.cause is some(:restarted(made)) and made.at.name == maker
  expect violation.actual is :token(_, some(site)) and site.name == target
}

test "the text of a token that a restart ended" {
  expect "{use_leftover(run_and_restart(Tracing {}), 3)}".lines()[4..6] == [
    "  cause:    restarted: the token ended when the machine was restarted",
    "    it was made by the mark at task+2 (10), step 10, stack 1, before the latest restart, inside no calls",
  ]
}

test "a token that was already dead keeps its cause" {
  expect use_leftover(run_and_restart(Tracing {}), 4).cause is some(:token(token))
    and token.ended is some(ending)
    and ending.reason == :resumed
    and summary(ending.by) == (:swap_stack, "main+7", 7, 0, 0)
}

test "at a restart the marks die first and then the stacks' tokens, each with the oldest first" {
  // The second run's swap ends one more token.
  remembered = each(0..=5)
  machine = run_and_restart(Tracing { max_dead_tokens: remembered + 1 })
  for position, address in [4, 1, 3, 0, 2] {
    expect (use_leftover(machine, address).cause == :forgotten) == (position < 5 - remembered)
  }
}

test "a word that was written before a restart isn't blamed on the host" {
  var code = Builder.new()
  code.call("f")
  code.place("f")
  code.load(:r0, :sp, -1)
  code.jump_if_different(:r0, :r1, "second run")
  code.store(:sp, :sp, -1)
  code.halt()
  code.place("second run")
  code.add_constant(:sp, :sp, -1)
  code.ret()
  var machine = traced(code)
  expect machine.run(100) == :halted
  machine.restart()
  expect next_violation(edit machine).cause is some(:sp_moved(bad_return))
    and bad_return.writer is some(:instruction(writer))
    and summary(writer) == (:store, "f+2", 3, 0, 1)
}

// Returns the instruction that wrote the word that sp has moved to.
fn moved_writer(violation: Violation) -> Culprit {
  some(:sp_moved(bad_return)) = violation.cause else panic("sp didn't move")
  some(:instruction(writer)) = bad_return.writer else panic("no instruction wrote the word")
  writer
}

// Ends the program with a call that returns through word 198.
fn moving_sp(take code: Builder) -> Machine {
  code.call("f")
  code.halt()
  code.place("f")
  code.add_constant(:sp, :sp, -1)
  code.ret()
  Machine.new(code.finish(), memory_words: 200, tracing: Tracing {})
}

test "a writer from an earlier input is said to have run before the latest restart" {
  var code = Builder.new()
  code.place("main")
  code.load(:r0, :r13, 0)
  code.jump_if_different(:r0, :r13, "second")
  code.set(:r1, 7)
  code.store(:r1, :r13, 198)
  code.halt()
  code.place("second")
  var machine = moving_sp(code)
  expect machine.run(100) == :halted
  for _ in 0..each(1, 2) { machine.restart() }
  machine.memory[0] = 1
  violation = next_violation(edit machine)
  expect headline(violation) == (:return_mismatch, "f+1", 8, 0)
  writer = moved_writer(violation)
  expect summary(writer) == (:store, "main+3", 3, 0, 0) and writer.before_restart
  expect "{violation}".lines()[4]
    .ends_with("(3), step 3, stack 0, before the latest restart, inside no calls")
}

test "a writer from this input isn't said to have run before a restart" {
  var code = Builder.new()
  code.place("main")
  code.set(:r1, 7)
  code.store(:r1, :r13, 198)
  var machine = moving_sp(code)
  for (refused_at, written_at) in [(4, 1), (8, 5)] {
    violation = next_violation(edit machine)
    expect headline(violation) == (:return_mismatch, "f+1", refused_at, 0)
    writer = moved_writer(violation)
    expect summary(writer) == (:store, "main+1", written_at, 0, 0) and not writer.before_restart
    expect not "{violation}".lines()[4].contains("restart")
    machine.restart()
  }
}
