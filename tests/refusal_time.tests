// A refusal doesn't get slower as tracing remembers more dead tokens.

import runtime
import shadowcore { Builder, Kind, Machine, Tracing }
import ./helpers { TokenUser, mark_users, next_violation, use_token }

// Makes and ends this many tokens of one kind. It then uses the last, unless word 100 is 0.
fn ending_tokens(count: Int, is_mark: Bool) -> Builder {
  var code = Builder.new()
  code.place("main")
  code.set(:r0, count)
  if not is_mark { code.set_address(:r3, "task") }
  code.place("again")
  if is_mark { code.mark(:r1, "done") } else { code.new_stack(:r1, :r3, "co", :sp) }
  if is_mark { code.drop_mark(:r1) } else { code.discard_stack(:r1) }
  code.add_constant(:r0, :r0, -1)
  code.jump_if_less(:r13, :r0, "again")
  code.load(:r2, :r13, 100)
  code.jump_if_equal(:r2, :r13, "done")
  if is_mark { code.unwind(:r1) } else { code.swap_stack(:r1) }
  code.place("done")
  code.halt()
  code.place("task")
  code.landing("co")
  code
}

// If a refusal searched the dead tokens, this would run out of time.
test "a machine that's restarted for each input refuses dead tokens quickly" {
  (count, runs, max_dead_tokens) = each((1, 100_000, 65_536), (100, 10_000, 1_000_000))
  (is_mark, kind, ender) =
    each((true, Kind.expired_mark, "drop_mark"), (false, Kind.spent_token, "discard_stack"))

  program = ending_tokens(count, is_mark).finish()
  var machine = Machine.new(program, memory_words: 200, tracing: Tracing { max_dead_tokens })
  machine.memory[100] = 1
  for _ in 0..runs {
    machine.restart()
    violation = next_violation(edit machine)
    expect violation.kind == kind and violation.at.name == "again+6"
    expect violation.cause is some(:token(token))
      and token.ended is some(ending)
      and (ending.by.kind.name, ending.by.step) == (ender, violation.step - 5)
  }
}

// Makes and ends a mark and a stack in each round, and then leaves one of each live. It outputs
// each token, and gives r0 to the user.
fn offering(rounds: Int, user: TokenUser) -> Builder {
  var code = Builder.new()
  code.set_address(:r3, "again")
  code.set(:r14, rounds)
  code.place("again")
  code.landing("co")
  code.mark(:r1, "again")
  code.new_stack(:r2, entry: :r3, label: "co", sp: :sp)
  code.output(:r1)
  code.output(:r2)
  code.jump_if_equal(:r14, :r13, "offer")
  code.drop_mark(:r1)
  code.discard_stack(:r2)
  code.add_constant(:r14, :r14, -1)
  code.jump("again")
  code.place("offer")
  use_token(edit code, user, :r0)
  code
}

// Returns the most work that it takes to refuse a word, over every token of this run and of one
// before a restart. Tracing remembers three quarters of them.
fn most_work(rounds: Size, user: TokenUser) -> Int {
  tracing = Tracing { max_dead_tokens: 3 * rounds }
  var machine = Machine.new(offering(rounds, user).finish(), memory_words: 0, tracing: tracing)
  _ = next_violation(edit machine)
  earlier = copy machine.output
  machine.restart()
  _ = next_violation(edit machine)

  // The last two are live, and one of them would work.
  var words = earlier + machine.output + [0]
  words.remove(words.size - if mark_users.has(user) { 3 } else { 2 })
  var most = 0
  for word in words {
    machine.set_register(:r0, word)
    before = work_done()
    expect machine.run(1) is :violation(_)
    most = max(most, work_done() - before)
  }

  most
}

fn work_done() -> Int {
  runtime.read(:test_steps) else panic("a test counts its steps")
}

test "no refusal takes more work for a hundred times as many dead tokens" {
  user = each(TokenUser.all)
  expect most_work(2000, user) <= 2 * most_work(20, user)
}
