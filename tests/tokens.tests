// A word that isn't exactly a token of the right kind is refused, and is never taken for another.

import shadowcore { Builder, Machine }
import ./helpers { TokenUser, begin_coroutine, headline, mark_users, next_violation, use_token }
import ./helpers { violation_of, with_coroutine }

fn nested_marks(throw: fn(edit Builder)) -> Machine {
  var code = Builder.new()
  code.place("main")
  code.mark(:r1, "outer")
  code.mark(:r2, "inner")
  throw(edit code)
  for (handler, word) in [("outer", 1), ("inner", 2)] {
    code.place(handler)
    code.set(:r0, word)
    code.output(:r0)
    code.halt()
  }

  Machine.new(code.finish())
}

fn throwing_to_inner(slip: Int) -> Machine {
  nested_marks((edit code) => {
    code.add_constant(:r2, :r2, slip)
    code.unwind(:r2)
  })
}

test "an inner mark's token minus 1 doesn't throw to the outer handler" {
  var machine = throwing_to_inner(-1)
  violation = next_violation(edit machine)
  expect headline(violation) == (:not_a_token, "main+3", 3, 0) and machine.output == []
  expect violation.expected is :marks(marks)
    and marks.map(mark => mark.target.name) == ["inner", "outer"]
  expect violation.actual == :never_a_token(machine.register(:r2))

  var exact = throwing_to_inner(0)
  expect exact.run(100) == :halted and exact.output == [2]
}

test "a token with a flag in its low bit is refused, and works once the flag is cleared" {
  var machine = nested_marks((edit code) => {
    code.set(:r3, 1)
    code.bit_xor(:r1, :r1, :r3)
    code.unwind(:r1)
  })

  violation = next_violation(edit machine)
  expect headline(violation) == (:not_a_token, "main+4", 4, 0)
  machine.set_register(:r1, machine.register(:r1) ^ 1)
  expect machine.run(100) == :halted and machine.output == [1]
}

test "a spent token that's slightly off doesn't resume the stack that spent it" {
  slip = each(1, 255, -1, -255, 0)
  var code = Builder.new()
  code.place("main")
  code.set_address(:r0, "task")
  code.set(:r3, 1000)
  code.new_stack(:r1, entry: :r0, label: "co", sp: :r3)
  code.move(:r2, :r1)
  code.swap_stack(:r1)
  code.halt()
  code.place("task")
  code.landing("co")
  code.add_constant(:r2, :r2, slip)
  code.swap_stack(:r2)
  code.halt()
  var machine = Machine.new(code.finish())
  violation = next_violation(edit machine)
  expect violation.expected is :suspended_stacks([waiting]) and waiting.target.name == "main+5"
  if slip == 0 {
    expect headline(violation) == (:spent_token, "task+2", 7, 1)
    expect violation.actual is :token(_, some(target)) and target.name == "task"
  } else {
    expect headline(violation) == (:not_a_token, "task+2", 7, 1)
    expect violation.actual == :never_a_token(machine.register(:r2))
  }
}

test "a word that's only going to be a token was never one" {
  var machine = nested_marks((edit code) => {
    code.add_constant(:r2, :r2, 256)
    if each(true, false) { code.unwind(:r2) } else { code.swap_stack(:r2) }
  })

  expect next_violation(edit machine).actual == :never_a_token(machine.register(:r2))
}

test "a word that no mark gave out is refused" {
  var code = Builder.new()
  code.place("handler")
  code.mark(:r1, "handler")
  code.add_constant(:r1, :r1, each(-1, 1, Int.min_value(), 1 << 32))
  use_token(edit code, each(mark_users), :r1)
  expect violation_of(code).kind == :not_a_token
}

// Makes nested marks, swaps to a generator and back, and outputs each token that it's given. It
// then jumps through r14 to a TokenUser, which takes its token from r0.
fn collecting_tokens(marks: Int, turns: Int) -> Builder {
  var code = Builder.new()
  for _ in 0..marks {
    code.mark(:r1, "generator")
    code.output(:r1)
  }

  code.set_address(:r1, "generator")
  code.new_stack(:r1, entry: :r1, label: "entry", sp: :sp)
  code.output(:r1)
  for _ in 0..turns {
    code.swap_stack(:r1)
    code.output(:r1)
  }

  code.jump_computed(:r14, "user")
  for user in TokenUser.all {
    code.place(user.name)
    code.landing("user")
    use_token(edit code, user, :r0)
  }

  code.place("generator")
  code.landing("entry")
  code.place("yield")
  code.output(:r1)
  code.swap_stack(:r1)
  code.jump("yield")
  code
}

test "every word within 255 of a token is refused" {
  set_time_limit(120s)
  user = each(TokenUser.all).name
  var machine = Machine.new(collecting_tokens(300, 200).finish(), history_size: 0)
  machine.set_register(:r14, machine.program.address_of(user) else panic("no {user}"))
  expect next_violation(edit machine).at.name == "{user}+1" and machine.output.size == 701
  for token in copy machine.output {
    for slip in -255..=255 {
      if slip == 0 { continue }
      machine.set_register(:r0, token + slip)
      expect machine.run(1) is :violation(violation)
        and violation.kind == :not_a_token
        and violation.actual == :never_a_token(token + slip)
    }
  }
}

test "one kind of token can't be used as the other" {
  var code = with_coroutine()
  code.mark(:r3, "main")
  if each(true, false) { code.swap_stack(:r3) } else { code.unwind(:r1) }
  begin_coroutine(edit code)
  expect violation_of(code).kind == :not_a_token
}

test "a throw with a swap's token says where that token leads" {
  var code = with_coroutine()
  code.swap_stack(:r1)
  code.place("back")
  code.halt()
  begin_coroutine(edit code)
  code.unwind(:r1)
  expect violation_of(code).actual is :token(_, some(target)) and target.name == "back"
}

test "a swap with a live mark's token says where it leads, however long ago it was made" {
  var code = Builder.new()
  code.mark(:r1, "handler")
  for _ in 0..100 { code.call("function") }
  code.swap_stack(:r1)
  code.place("function")
  code.ret()
  code.place("handler")
  code.halt()
  expect violation_of(code).actual is :token(_, some(target)) and target.name == "handler"
}
