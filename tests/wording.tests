// The text of each kind of violation and build error. The text of a cause is tested with the cause.

import shadowcore { BuildError, Builder, Machine }
import ./helpers { headline, next_violation, violation_of }

test "a smashed return address" {
  var code = Builder.new()
  code.place("main")
  code.call("parse")
  code.place("admin")
  code.halt()
  code.place("parse")
  code.set(:r0, 0x4141)
  code.store(:r0, :sp)
  code.ret()
  expect "{violation_of(code)}" == """
    return_mismatch at parse+2 (4), step 3, stack 0: the two copies of the return address differ
      expected: admin (1)
      actual:   outside the program (16705)
      calls in progress, innermost first:
        parse (2), called from main (0)
      history, oldest first:
        step 0, stack 0: call main -> parse
    """
}

test "a landing with another label" {
  var code = Builder.new()
  code.landing("destructor")
  code.call_computed(:r0, "getter")
  expect "{violation_of(code)}" == """
    bad_landing at address 1 (1), step 1, stack 0: the target isn't a landing with the right label
      expected: a landing labeled "getter"
      actual:   address 0 (0), a landing labeled "destructor"
      calls in progress, innermost first: none
      history, oldest first: none
    """
}

test "a token that's used twice" {
  var code = Builder.new()
  code.set_address(:r0, "worker")
  code.new_stack(:r0, entry: :r0, label: "entry", sp: :sp)
  code.move(:r1, :r0)
  code.swap_stack(:r0)
  code.place("worker")
  code.landing("entry")
  code.swap_stack(:r1)
  expect "{violation_of(code)}" == """
    spent_token at worker+1 (5), step 5, stack 1: the token was used to resume or discard its stack, or a restart ended it
      expected: one of the suspended stacks:
        token 0x4000000000000100, which leads to worker (4)
      actual:   token 0x4000000000000000, which led to worker (4)
      calls in progress, innermost first: none
      history, oldest first:
        step 1, stack 0: new_stack address 1 -> worker, token 0x4000000000000000
        step 3, stack 0: swap_stack address 3 -> worker, token 0x4000000000000000
    """
}

test "a mark of another stack, with no history to find it in" {
  var code = Builder.new()
  code.mark(:r1, "handler")
  code.set_address(:r0, "worker")
  code.new_stack(:r0, entry: :r0, label: "entry", sp: :sp)
  code.swap_stack(:r0)
  code.place("handler")
  code.halt()
  code.place("worker")
  code.landing("entry")
  code.unwind(:r1)
  var machine = Machine.new(code.finish(), history_size: 0)
  expect "{next_violation(edit machine)}" == """
    foreign_mark at worker+1 (6), step 5, stack 1: the mark is on a suspended stack
      expected: one of this stack's marks: none
      actual:   token 0x2000000000000000, which led to handler (4)
      calls in progress, innermost first: none
      history, oldest first: none
    """
}

test "a word that isn't a token" {
  var code = Builder.new()
  code.set(:r0, -1)
  code.unwind(:r0)
  text = "{violation_of(code)}"
  expect text.lines()[1] == "  expected: one of this stack's marks: none"
  expect text.lines()[2] == "  actual:   0xffffffffffffffff, which was never a token"
}

test "a dead token that the history has lost" {
  var code = Builder.new()
  code.mark(:r0, "handler")
  code.place("handler")
  code.unwind(:r0)
  var machine = Machine.new(code.finish(), history_size: 0)
  text = "{next_violation(edit machine)}"
  expect text.lines()[2]
    == "  actual:   token 0x2000000000000000, which isn't in the history (a restart empties the history)"
}

test "a long list of calls is cut short, and says so" {
  var code = Builder.new()
  code.place("forever")
  code.call("forever")
  text = "{violation_of(code)}"
  expect text.count("called from") == 20 and text.contains("\n    and 44 more\n")
  expect text.lines()[1] == "  expected: an address in a memory of 64 words"
  expect text.lines()[2] == "  actual:   memory address -1, which doesn't exist"
}

test "a long list of marks is cut to the newest, though the violation has them all" {
  var code = Builder.new()
  code.place("main")
  code.set(:r0, 25)
  code.place("again")
  code.mark(:r1, "main")
  code.add_constant(:r0, :r0, -1)
  code.jump_if_less(:r13, :r0, "again")
  code.unwind(:r0)
  var machine = Machine.new(code.finish())
  violation = next_violation(edit machine)
  expect headline(violation) == (:not_a_token, "again+3", 76, 0)
  newest_first = violation.history.filter_map(event => event.token).reversed()
  expect newest_first.size == 25
  expect violation.expected is :marks(marks) and marks.map(mark => mark.token) == newest_first
  lines = "{violation}".lines()
  for i, token in newest_first[..20] {
    expect lines[2 + i] == "    token 0x{u64(token).hex(1)}, which leads to main (0)"
  }

  expect lines[22] == "    and 5 more"
}

test "a return with no call, and code with no halt" {
  var code = Builder.new()
  expect "{violation_of(code)}".lines()[..2] == [
    "end_of_code at outside the program (0), step 0, stack 0: the program ran past its last instruction",
    "  expected: an instruction",
  ]
  code.ret()
  expect "{violation_of(code)}".lines()[..2] == [
    "return_without_call at address 0 (0), step 0, stack 0: this stack has no call to return from",
    "  expected: no return",
  ]
}

expect "{BuildError.undefined_place("end")}" == "the place end is used, but never defined"
expect "{BuildError.duplicate_place("end")}" == "the place end is defined twice"
