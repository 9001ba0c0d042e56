// With tracing on, a refused token is given with the instructions that made it and ended it.

import shadowcore { BadToken, Builder, Ending, Machine, Reason, Register, Tracing, Violation }
import ./helpers { headline, next_violation, summary, traced }

fn refusal(code: Builder, tracing: Tracing = Tracing {}) -> Violation {
  var machine = traced(code, tracing)
  next_violation(edit machine)
}

fn target_of(violation: Violation) -> Text? {
  :token(_, target) = violation.actual else panic("the word isn't a token")
  target?.name
}

fn token_of(violation: Violation) -> BadToken {
  some(:token(token)) = violation.cause else panic("the token isn't remembered")
  token
}

fn ending_of(violation: Violation) -> Ending {
  token_of(violation).ended else panic("the token hasn't ended")
}

fn marking_in_a_call(end: fn(edit Builder)) -> Builder {
  var code = Builder.new()
  code.place("main")
  code.mark(:r1, "throw")
  code.call("f")
  code.place("throw")
  code.unwind(:r2)
  code.place("f")
  code.mark(:r2, "throw")
  end(edit code)
  code.jump("throw")
  code
}

test "an expired mark says what ended it, and why" {
  (kind, reason, code) = each(
    ("ret", Reason.frame_returned, marking_in_a_call((edit code) => code.ret())),
    ("unwind", Reason.used, marking_in_a_call((edit code) => code.unwind(:r2))),
    ("drop_mark", Reason.dropped, marking_in_a_call((edit code) => code.drop_mark(:r2))),
    ("unwind", Reason.earlier_mark, marking_in_a_call((edit code) => code.unwind(:r1))),
    ("drop_mark", Reason.earlier_mark, marking_in_a_call((edit code) => code.drop_mark(:r1))),
  )

  violation = refusal(code)
  step = if kind == "drop_mark" { 5 } else { 4 }  // It takes a jump to get from there to the throw.
  expect headline(violation) == (:expired_mark, "throw", step, 0)
  expect target_of(violation) == "throw"
  expect summary(token_of(violation).made) == (:mark, "f", 2, 0, 1)
  ending = ending_of(violation)
  expect summary(ending.by) == (ending.by.kind, "f+1", 3, 0, 1) and ending.by.kind.name == kind
  expect ending.reason == reason
  expect "{violation}".contains("\n  cause:    {reason.name.replace("_", " ")}: ")
}

test "the text of a dead token's cause" {
  expect "{refusal(marking_in_a_call((edit code) => code.ret()))}" == """
    expired_mark at throw (2), step 4, stack 0: the mark or an earlier mark was used or dropped, its frame or its stack ended, or a restart ended it
      expected: one of this stack's marks:
        token 0x2000000000000000, which leads to throw (2)
      actual:   token 0x2000000000000100, which led to throw (2)
      cause:    frame returned: the mark ended with its frame
        it was made by the mark at f (3), step 2, stack 0, inside 1 call:
          f (3), called from main+1 (1)
        it was ended by the ret at f+1 (4), step 3, stack 0, inside 1 call:
          f (3), called from main+1 (1)
      calls in progress, innermost first: none
      history, oldest first: none
    """
}

// Runs a task until it has made a mark in r2. Its token is then in r1, and its first one in r4.
fn after_a_task(is_discarded: Bool, last: fn(edit Builder)) -> Builder {
  var code = Builder.new()
  code.place("main")
  code.set_address(:r0, "task")
  code.set(:r3, 1000)
  code.new_stack(:r1, entry: :r0, label: "co", sp: :r3)
  code.move(:r4, :r1)
  code.swap_stack(:r1)
  if is_discarded { code.discard_stack(:r1) } else { code.move(:r0, :r0) }
  last(edit code)
  code.place("task")
  code.landing("co")
  code.mark(:r2, "catch")
  code.swap_stack(:r1)
  code.place("catch")
  code.halt()
  code
}

test "a mark of another stack hasn't ended, however few dead tokens are remembered" {
  code = after_a_task(is_discarded: false, (edit code) => code.unwind(:r2))
  violation = refusal(code, each(Tracing {}, Tracing { max_dead_tokens: 0 }))
  expect headline(violation) == (:foreign_mark, "main+6", 9, 0)
  expect summary(token_of(violation).made) == (:mark, "task+1", 6, 1, 0)
  expect token_of(violation).ended is none
  expect "{violation}".lines()[3..5] == [
    "  cause:    the token hasn't ended",
    "    it was made by the mark at task+1 (8), step 6, stack 1, inside no calls",
  ]
}

test "a spent token has the same cause and target when it's taken for a mark's" {
  spent = refusal(after_a_task(is_discarded: false, (edit code) => code.swap_stack(:r4)))
  expect headline(spent) == (:spent_token, "main+6", 9, 0) and target_of(spent) == "task"
  expect summary(token_of(spent).made) == (:new_stack, "main+2", 2, 0, 0)
  expect summary(ending_of(spent).by) == (:swap_stack, "main+4", 4, 0, 0)
  expect ending_of(spent).reason == :resumed and "{spent}".contains("cause:    resumed: ")

  mistaken = refusal(after_a_task(is_discarded: false, (edit code) => code.unwind(:r4)))
  expect headline(mistaken) == (:not_a_token, "main+6", 9, 0)
  expect mistaken.actual == spent.actual and mistaken.cause == spent.cause
}

test "a word that was never a token has no cause, with tracing on or off" {
  code = after_a_task(is_discarded: false, (edit code) => code.unwind(:r3))
  violation = refusal(code)
  expect headline(violation) == (:not_a_token, "main+6", 9, 0)
  expect violation.actual == :never_a_token(1000) and violation.cause is none
  expect "{violation}".contains("never a token")
  var plain = Machine.new(code.finish(), history_size: 0)
  expect next_violation(edit plain) == violation
}

test "a discarded stack's marks die before its token does" {
  code = after_a_task(is_discarded: true, (edit code) => code.unwind(:r2))
  mark = refusal(code)
  expect headline(mark) == (:expired_mark, "main+6", 9, 0) and target_of(mark) == "catch"
  expect summary(token_of(mark).made) == (:mark, "task+1", 6, 1, 0)
  expect summary(ending_of(mark).by) == (:discard_stack, "main+5", 8, 0, 0)
  expect ending_of(mark).reason == :stack_ended and "{mark}".contains("cause:    stack ended: ")

  forgotten = refusal(code, Tracing { max_dead_tokens: 1 })
  expect forgotten.cause == :forgotten and target_of(forgotten) is none
  expect "{forgotten}".lines()[3]
    == "  cause:    forgotten: the token died too long ago, so try a larger max_dead_tokens"
}

test "a discarded stack's token was made by the swap that suspended it" {
  code = after_a_task(is_discarded: true, (edit code) => code.swap_stack(:r1))
  spent = refusal(code, each(Tracing {}, Tracing { max_dead_tokens: 1 }))
  expect headline(spent) == (:spent_token, "main+6", 9, 0) and target_of(spent) == "catch"
  expect summary(token_of(spent).made) == (:swap_stack, "task+2", 7, 1, 0)
  expect summary(ending_of(spent).by) == (:discard_stack, "main+5", 8, 0, 0)
  expect ending_of(spent).reason == :discarded and "{spent}".contains("cause:    discarded: ")
}

// Makes two stacks, and discards the first. A third, whose token is in r3, takes its place.
fn replacing_a_stack(last: fn(edit Builder)) -> Violation {
  var code = Builder.new()
  code.place("main")
  code.set_address(:r0, "a")
  code.new_stack(:r1, entry: :r0, label: "co", sp: :sp)
  code.new_stack(:r2, entry: :r0, label: "co", sp: :sp)
  code.discard_stack(:r1)
  code.set_address(:r0, "b")
  code.new_stack(:r3, entry: :r0, label: "co", sp: :sp)
  last(edit code)
  code.place("a")
  code.landing("co")
  code.place("b")
  code.landing("co")
  code.halt()
  var machine = Machine.new(code.finish(), tracing: Tracing {})
  next_violation(edit machine)
}

test "a stack's token isn't confused with the one before it in its place, or the one to come" {
  live = replacing_a_stack((edit code) => code.unwind(:r3))
  expect headline(live) == (:not_a_token, "main+6", 6, 0) and target_of(live) == "b"
  expect summary(token_of(live).made) == (:new_stack, "main+5", 5, 0, 0)
  expect token_of(live).ended is none

  spent = replacing_a_stack((edit code) => code.unwind(:r1))
  expect headline(spent) == (:not_a_token, "main+6", 6, 0) and target_of(spent) == "a"
  expect summary(token_of(spent).made) == (:new_stack, "main+1", 1, 0, 0)
  expect summary(ending_of(spent).by) == (:discard_stack, "main+3", 3, 0, 0)
  expect ending_of(spent).reason == :discarded

  to_come = replacing_a_stack((edit code) => {
    code.add_constant(:r3, :r3, 256)
    code.unwind(:r3)
  })

  expect headline(to_come) == (:not_a_token, "main+7", 7, 0)
  expect to_come.actual is :never_a_token(_) and to_come.cause is none
}

test "of the marks that die in one step, the oldest is forgotten first" {
  (token, made_at) = each((Register.r1, 0), (Register.r2, 1), (Register.r3, 2))
  var code = Builder.new()
  code.place("main")
  for into in [Register.r1, :r2, :r3] { code.mark(into, "h") }
  code.drop_mark(:r1)
  code.unwind(token)
  code.place("h")
  code.halt()
  violation = refusal(code, Tracing { max_dead_tokens: 2 })
  expect headline(violation) == (:expired_mark, "main+4", 4, 0)
  if token == :r1 {
    expect violation.cause == :forgotten and target_of(violation) is none
  } else {
    expect target_of(violation) == "h"
    expect summary(token_of(violation).made) == (:mark, "main+{made_at}", made_at, 0, 0)
    expect summary(ending_of(violation).by) == (:drop_mark, "main+3", 3, 0, 0)
    expect ending_of(violation).reason == :earlier_mark
  }
}

test "a forgotten token still has its target if the history has it" {
  code = marking_in_a_call((edit code) => code.ret())
  var machine = Machine.new(code.finish(), tracing: Tracing { max_dead_tokens: 0 })
  violation = next_violation(edit machine)
  expect violation.cause == :forgotten and target_of(violation) == "throw"
}
