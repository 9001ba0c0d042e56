// A refusal doesn't get slower as tracing remembers more dead tokens.

import shadowcore { Builder, Kind, Machine, Tracing }
import ./helpers { next_violation }

// Makes and ends this many tokens of one kind. It then uses the last, unless word 100 is 0.
fn ending_tokens(count: Int, is_mark: Bool) -> Builder {
  var code = Builder.new()
  code.place("main")
  code.set(:r0, count)
  if not is_mark { code.set_address(:r3, "task") }
  code.place("again")
  if is_mark { code.mark(:r1, "done") } else { code.new_stack(:r1, :r3, "co", :sp) }
  if is_mark { code.drop_mark(:r1) } else { code.discard_stack(:r1) }
  code.add_constant(:r0, :r0, -1)
  code.jump_if_less(:r13, :r0, "again")
  code.load(:r2, :r13, 100)
  code.jump_if_equal(:r2, :r13, "done")
  if is_mark { code.unwind(:r1) } else { code.swap_stack(:r1) }
  code.place("done")
  code.halt()
  code.place("task")
  code.landing("co")
  code
}

// If a refusal searched the dead tokens, this would run out of time.
test "a machine that's restarted for each input refuses dead tokens quickly" {
  (count, runs, max_dead_tokens) = each((1, 100_000, 65_536), (100, 10_000, 1_000_000))
  (is_mark, kind, ender) =
    each((true, Kind.expired_mark, "drop_mark"), (false, Kind.spent_token, "discard_stack"))

  program = ending_tokens(count, is_mark).finish()
  var machine = Machine.new(program, memory_words: 200, tracing: Tracing { max_dead_tokens })
  machine.memory[100] = 1
  for _ in 0..runs {
    machine.restart()
    violation = next_violation(edit machine)
    expect violation.kind == kind and violation.at.name == "again+6"
    expect violation.cause is some(:token(token))
      and token.ended is some(ending)
      and (ending.by.kind.name, ending.by.step) == (ender, violation.step - 5)
  }
}
