// With tracing on, a return_mismatch says who wrote the word at sp, even before a restart.

import shadowcore { BadReturn, Builder, Culprit, Machine, Tracing, Violation }
import ./helpers { headline, next_violation, summary, traced }

// Returns the instruction that overwrote the return address that was saved at this address.
fn overwriter(violation: Violation, address: Int) -> Culprit {
  some(:overwritten(cause)) = violation.cause else panic("it wasn't overwritten")
  expect cause.sp == address and cause.saved_at == address
  some(:instruction(culprit)) = cause.writer else panic("no instruction wrote it")
  culprit
}

// Returns the instruction that wrote the word that sp has moved to.
fn moved_writer(violation: Violation) -> Culprit {
  some(:sp_moved(bad_return)) = violation.cause else panic("sp didn't move")
  some(:instruction(writer)) = bad_return.writer else panic("no instruction wrote the word")
  writer
}

fn routes(culprit: Culprit) -> List<Text> {
  culprit.calls.map(call => "{call.to.name} from {call.from.name}")
}

test "a buffer overflow is traced to the last store that hit the return address" {
  var code = Builder.new()
  code.place("main")
  code.call("parse")
  code.halt()
  code.place("parse")
  code.add_constant(:sp, :sp, -4)
  code.move(:r1, :sp)
  code.call("fill")
  code.add_constant(:sp, :sp, 4)
  code.ret()
  code.place("fill")
  code.call("copy")
  code.ret()
  code.place("copy")
  code.set(:r0, 65)
  for offset in [4, 4, 3] { code.store(:r0, :r1, offset) }
  code.ret()
  var machine = traced(code), plain = Machine.new(code.finish(), history_size: 0)
  violation = next_violation(edit machine)
  expect headline(violation) == (:return_mismatch, "parse+4", 12, 0)
  writer = overwriter(violation, 65535)
  expect summary(writer) == (:store, "copy+2", 7, 0, 3)
  expect routes(writer) == ["copy from fill", "fill from parse+2", "parse from main"]
  expect next_violation(edit plain) == Violation { ..violation, cause: none }
}

test "a coroutine that shares main's ordinary stack is traced to its call" {
  var code = Builder.new()
  code.place("main")
  code.set_address(:r0, "task")
  code.set(:r3, 65536)
  code.new_stack(:r1, entry: :r0, label: "co", sp: :r3)
  code.call("next")
  code.halt()
  code.place("next")
  code.swap_stack(:r1)
  code.ret()
  code.place("task")
  code.landing("co")
  code.call("yield")
  code.place("yield")
  code.swap_stack(:r1)
  var machine = traced(code)
  violation = next_violation(edit machine)
  expect headline(violation) == (:return_mismatch, "next+1", 8, 0)
  writer = overwriter(violation, 65535)
  expect summary(writer) == (:call, "task+1", 6, 1, 0) and writer.calls.is_empty()
  expect "{violation}".lines()[4]
    == "    the word at sp was written by the call at task+1 (8), step 6, stack 1, inside no calls"
}

fn calling(body: fn(edit Builder)) -> Machine {
  var code = Builder.new()
  code.place("main")
  code.call("f")
  code.halt()
  code.place("f")
  body(edit code)
  code.ret()
  traced(code)
}

test "a push with no pop moves sp, and is the writer" {
  var machine = calling((edit code) => code.push(:r0))
  violation = next_violation(edit machine)
  expect headline(violation) == (:return_mismatch, "f+1", 2, 0)
  expect violation.cause is some(:sp_moved(cause))
    and (cause.sp, cause.saved_at) == (65534, 65535)
    and cause.writer is some(:instruction(writer))
    and summary(writer) == (:push, "f", 1, 0, 1)
  expect "{violation}" == """
    return_mismatch at f+1 (3), step 2, stack 0: the two copies of the return address differ
      expected: main+1 (1)
      actual:   main (0)
      cause:    sp moved: sp is 65534, and the return address was saved at 65535
        the word at sp was written by the push at f (2), step 1, stack 0, inside 1 call:
          f (2), called from main (0)
      calls in progress, innermost first:
        f (2), called from main (0)
      history, oldest first: none
    """
}

test "sp can move to a word that was never written, until the host writes it" {
  var machine = calling((edit code) => code.add_constant(:sp, :sp, -1))
  violation = next_violation(edit machine)
  expect headline(violation) == (:return_mismatch, "f+1", 2, 0)
  moved = BadReturn { sp: 65534, saved_at: 65535, writer: :never_written }
  expect violation.cause == :sp_moved(moved)
  expect "{violation}".lines()[4] == "    the word at sp was never written"
  machine.memory[65534] = 9
  expect next_violation(edit machine).cause == :sp_moved(BadReturn { ..moved, writer: :host })
}

test "a word outside memory has no writer" {
  var machine = calling((edit code) => code.pop(:r0))
  violation = next_violation(edit machine)
  expect headline(violation) == (:return_mismatch, "f+1", 2, 0)
  expect violation.cause == :sp_moved(BadReturn { sp: 65536, saved_at: 65535, writer: none })
  expect "{violation}".lines()[4] == "    sp is outside memory, so there's no writer"
}

test "the host is the writer of a word that it changed, and can mend it" {
  var machine = calling((edit code) => code.move(:r0, :r0))
  expect machine.run(1) == :out_of_steps
  machine.memory[65535] = each(9, 0)
  violation = next_violation(edit machine)
  expect headline(violation) == (:return_mismatch, "f+1", 2, 0)
  expect violation.cause == :overwritten(BadReturn { sp: 65535, saved_at: 65535, writer: :host })
  expect "{violation}".lines()[3..5] == [
    "  cause:    overwritten: sp is 65535, and the return address was saved at 65535",
    "    the word at sp was written by the host",
  ]
  machine.memory[65535] = 1
  expect machine.run(100) == :halted
}

test "the host can shrink memory, and grow it" {
  var machine = calling((edit code) => code.push(:r0))
  expect machine.run(1) == :out_of_steps
  machine.memory.grow_to(100_000, 0)
  machine.set_register(:sp, 100_000)
  violation = next_violation(edit machine)
  expect headline(violation) == (:return_mismatch, "f+1", 2, 0)
  expect summary(moved_writer(violation)) == (:push, "f", 1, 0, 1)

  machine.set_register(:sp, 65535)
  machine.memory.truncate(10)
  cut_off = BadReturn { sp: 65535, saved_at: 65535, writer: none }
  expect next_violation(edit machine).cause == :overwritten(cut_off)
  machine.memory.grow_to(65536, 0)
  expect next_violation(edit machine).cause == :overwritten(BadReturn { ..cut_off, writer: :host })
}

test "a copy of a machine has its own records" {
  var first = calling((edit code) => code.store(:r0, :r1))
  expect first.run(1) == :out_of_steps
  var second = copy first
  first.set_register(:r1, 65535)
  expect summary(overwriter(next_violation(edit first), 65535)) == (:store, "f", 1, 0, 1)
  second.memory[65535] = 0
  expect next_violation(edit second).cause is some(:overwritten(cause)) and cause.writer == :host
}

test "a writer deep in a recursion has its innermost 8 calls" {
  var code = Builder.new()
  code.place("main")
  code.set(:r1, 60_000)
  code.call("down")
  code.halt()
  code.place("down")
  code.add_constant(:r1, :r1, -1)
  code.jump_if_equal(:r1, :r0, "bottom")
  code.call("down")
  code.ret()
  code.place("bottom")
  code.store(:r0, :sp, 1)
  code.ret()
  var machine = traced(code)
  violation = next_violation(edit machine, max_steps: 200_000)
  expect headline(violation) == (:return_mismatch, "down+3", 180_003, 0)
  writer = overwriter(violation, 5537)
  expect summary(writer) == (:store, "bottom", 180_001, 0, 60_000)
  expect routes(writer) == List.filled(8, "down from down+2")
  text = "{violation}"
  expect text.lines()[4].ends_with("inside 60,000 calls:")
  expect text.lines()[13] == "      and 59,992 more"
}

test "a word that was written before a restart isn't blamed on the host" {
  var code = Builder.new()
  code.call("f")
  code.place("f")
  code.load(:r0, :sp, -1)
  code.jump_if_different(:r0, :r1, "second run")
  code.store(:sp, :sp, -1)
  code.halt()
  code.place("second run")
  code.add_constant(:sp, :sp, -1)
  code.ret()
  var machine = traced(code)
  expect machine.run(100) == :halted
  machine.restart()
  expect summary(moved_writer(next_violation(edit machine))) == (:store, "f+2", 3, 0, 1)
}

// Ends the program with a call that returns through word 198.
fn moving_sp(take code: Builder) -> Machine {
  code.call("f")
  code.halt()
  code.place("f")
  code.add_constant(:sp, :sp, -1)
  code.ret()
  Machine.new(code.finish(), memory_words: 200, tracing: Tracing {})
}

test "a writer from an earlier input is said to have run before the latest restart" {
  var code = Builder.new()
  code.place("main")
  code.load(:r0, :r13, 0)
  code.jump_if_different(:r0, :r13, "second")
  code.set(:r1, 7)
  code.store(:r1, :r13, 198)
  code.halt()
  code.place("second")
  var machine = moving_sp(code)
  expect machine.run(100) == :halted
  for _ in 0..each(1, 2) { machine.restart() }
  machine.memory[0] = 1
  violation = next_violation(edit machine)
  expect headline(violation) == (:return_mismatch, "f+1", 8, 0)
  writer = moved_writer(violation)
  expect summary(writer) == (:store, "main+3", 3, 0, 0) and writer.before_restart
  expect "{violation}".lines()[4]
    .ends_with("(3), step 3, stack 0, before the latest restart, inside no calls")
}

test "a writer from this input isn't said to have run before a restart" {
  var code = Builder.new()
  code.place("main")
  code.set(:r1, 7)
  code.store(:r1, :r13, 198)
  var machine = moving_sp(code)
  for (refused_at, written_at) in [(4, 1), (8, 5)] {
    violation = next_violation(edit machine)
    expect headline(violation) == (:return_mismatch, "f+1", refused_at, 0)
    writer = moved_writer(violation)
    expect summary(writer) == (:store, "main+1", written_at, 0, 0) and not writer.before_restart
    expect not "{violation}".lines()[4].contains("restart")
    machine.restart()
  }
}
