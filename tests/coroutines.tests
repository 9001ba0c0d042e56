// Making, swapping, ending and discarding stacks, and what becomes of their frames and marks.

import shadowcore { Builder, Machine, Register, Site, Waiting }
import ./helpers { begin_coroutine, each_tracing, headline, machine_for, next_violation, output_of }
import ./helpers { stack_users, use_token, violation_of, with_coroutine }

test "two stacks take turns from inside calls, and each keeps its own frames and sp" {
  var code = with_coroutine()
  code.call("switch")
  code.call("switch")
  code.output(:r1)
  code.halt()
  begin_coroutine(edit code)
  code.call("switch")
  code.end_stack(:r1)
  code.place("switch")
  code.swap_stack(:r1)
  code.output(:sp)
  code.ret()
  expect output_of(code) == [63, 31, 63, 0]
}

test "a copy of a token is spent with the original, even when its stack is suspended again" {
  var code = with_coroutine()
  code.move(:r3, :r1)
  code.swap_stack(:r1)
  use_token(edit code, each(stack_users), :r3)
  begin_coroutine(edit code)
  code.swap_stack(:r1)
  code.halt()
  var machine = machine_for(code)
  violation = next_violation(edit machine)
  expect violation.kind == :spent_token and violation.stack == 0
  expect violation.expected == :suspended_stacks([
    Waiting { token: machine.register(:r1), target: Site { address: 8, name: "coroutine+2" } },
  ])
}

test "a discarded stack's token doesn't resume the stack that takes its place" {
  var code = with_coroutine()
  code.discard_stack(:r1)
  code.set_address(:r3, "coroutine")
  code.new_stack(:r3, entry: :r3, label: "entry", sp: :r2)
  code.swap_stack(:r1)
  begin_coroutine(edit code)
  code.halt()
  expect violation_of(code).kind == :spent_token
}

test "a stack that ends leaves no token to come back with" {
  var code = with_coroutine()
  code.swap_stack(:r1)
  code.swap_stack(:r1)
  begin_coroutine(edit code)
  code.end_stack(:r1)
  violation = violation_of(code)
  expect violation.kind == :not_a_token and violation.expected == :suspended_stacks([])
}

test "a new stack has to start at a matching landing" {
  var code = with_coroutine()
  code.place("coroutine")
  code.landing("something else")
  expect violation_of(code).kind == :bad_landing
}

test "changing only sp to another coroutine's memory is caught at the next return" {
  var code = with_coroutine()
  code.swap_stack(:r1)
  code.call("switch by hand")
  code.place("switch by hand")
  code.set(:sp, 31)
  code.ret()
  begin_coroutine(edit code)
  code.call("yield")
  code.place("yield")
  code.swap_stack(:r1)
  expect violation_of(code).kind == :return_mismatch
}

test "a coroutine can't return into the stack that started it" {
  var code = with_coroutine()
  code.call("start")
  code.place("start")
  code.swap_stack(:r1)
  begin_coroutine(edit code)
  code.set(:sp, 63)
  code.ret()
  violation = violation_of(code)
  expect violation.kind == :return_without_call and violation.stack == 1
}

test "a coroutine can't unwind to a mark of another stack" {
  var code = with_coroutine()
  code.mark(:r3, "main")
  code.swap_stack(:r1)
  begin_coroutine(edit code)
  code.unwind(:r3)
  expect violation_of(code).kind == :foreign_mark
}

test "a mark survives while its stack is suspended, and ends when that stack does" {
  is_ended = each(true, false)
  var code = with_coroutine()
  code.swap_stack(:r1)
  if is_ended { code.discard_stack(:r1) } else { code.swap_stack(:r1) }
  code.unwind(:r3)
  begin_coroutine(edit code)
  code.mark(:r3, "caught")
  code.swap_stack(:r1)
  code.unwind(:r3)
  code.place("caught")
  code.halt()
  if is_ended {
    expect violation_of(code).kind == :expired_mark
  } else {
    expect output_of(code) == []
  }
}

test "the text allows for a mark that ended with its stack" {
  var code = Builder.new()
  code.place("main")
  code.set_address(:r0, "task")
  code.new_stack(:r1, entry: :r0, label: "co", sp: :sp)
  code.swap_stack(:r1)
  code.unwind(:r2)
  code.place("task")
  code.landing("co")
  code.mark(:r2, "out")
  code.end_stack(:r1)
  code.place("out")
  code.halt()
  var machine = Machine.new(code.finish(), tracing: each_tracing())
  violation = next_violation(edit machine)
  expect headline(violation) == (:expired_mark, "main+3", 6, 0)
  expect "{violation}".lines()[0].contains("its stack")
}

test "a stack that swaps, ends or discards from deep in its calls leaves the others waiting" {
  depth = each(0, 1, 50)
  var code = with_coroutine()
  code.set_address(:r5, "bystander")
  for token in [Register.r6, :r7, :r8] {
    code.new_stack(token, entry: :r5, label: "entry", sp: :r2)
  }

  for level in 0..depth {
    code.call("level {level}")
    code.place("level {level}")
  }

  use_token(edit code, each(stack_users), :r1)
  begin_coroutine(edit code)
  for token in [Register.r6, :r7, :r8] {
    code.move(:r0, token)
    code.swap_stack(:r0)
  }

  code.halt()
  code.place("bystander")
  code.landing("entry")
  code.output(:sp)
  code.end_stack(:r0)
  expect output_of(code) == [32, 32, 32]
}

test "a token that's kept in sp is replaced there" {
  is_ended = each(true, false)
  var code = with_coroutine()
  code.move(:sp, :r1)
  if is_ended { code.end_stack(:sp) } else { code.swap_stack(:sp) }
  code.halt()
  begin_coroutine(edit code)
  code.swap_stack(:sp)
  if is_ended {
    expect violation_of(code).actual == :never_a_token(0)
  } else {
    expect output_of(code) == []
  }
}
