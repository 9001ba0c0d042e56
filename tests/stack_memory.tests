// A suspended stack's memory follows what it holds now, and not the most that it has held.

import runtime
import shadowcore { Builder, Machine, Tracing }
import sim
import tasks
import ./helpers { each_tracing, headline, next_violation, summary }

// Starts this many coroutines at "task", one after another. It swaps to each one `turns` times, and
// leaves it suspended.
fn starting_tasks(count: Int, turns: Int = 1) -> Builder {
  var code = Builder.new()
  code.place("main")
  code.set_address(:r1, "task")
  code.set(:r14, count)
  code.place("again")
  code.new_stack(:r0, entry: :r1, label: "co", sp: :sp)
  for _ in 0..turns { code.swap_stack(:r0) }
  code.add_constant(:r14, :r14, -1)
  code.jump_if_less(:r13, :r14, "again")
  code.halt()
  code.place("task")
  code.landing("co")
  code
}

// Runs a program to its halt, and returns its steps. The test fails if it takes more memory.
fn steps_within(megabytes: Int, code: Builder, tracing: Tracing?) -> Int {
  program = code.finish()
  tasks.isolated(limits: tasks.Limits { memory: megabytes * 1_000_000 }, () => {
    var machine = Machine.new(program, tracing: tracing)
    expect machine.run(100_000_000) == :halted
    machine.steps
  })
}

test "coroutines keep no memory for calls that have returned" {
  set_time_limit(120s)
  var code = starting_tasks(2000)
  code.set(:r2, 10_000)
  code.call("down")
  code.swap_stack(:r0)
  code.place("down")
  code.add_constant(:r2, :r2, -1)
  code.jump_if_equal(:r2, :r13, "up")
  code.call("down")
  code.place("up")
  code.ret()
  expect steps_within(100, code, each_tracing()) == 80_014_002
}

test "coroutines keep no memory for marks that were dropped" {
  set_time_limit(120s)
  var code = starting_tasks(2000)
  code.set(:r2, 10_000)
  code.mark(:r3, "out")
  code.place("down")
  code.mark(:r4, "out")
  code.add_constant(:r2, :r2, -1)
  code.jump_if_less(:r13, :r2, "down")
  code.drop_mark(:r3)
  code.place("out")
  code.swap_stack(:r0)
  expect steps_within(100, code, each_tracing()) == 60_018_002
}

// A coroutine with a frame and a mark goes 100 calls deep, returns from them and yields, which
// trims its stack. It's then resumed for its last instructions.
fn resumed_after_trimming(last: fn(edit Builder)) -> Machine {
  var code = Builder.new()
  code.place("main")
  code.set_address(:r1, "task")
  code.set(:r4, 1000)
  code.new_stack(:r0, entry: :r1, label: "co", sp: :r4)
  code.swap_stack(:r0)
  code.swap_stack(:r0)
  code.place("task")
  code.landing("co")
  code.mark(:r3, "caught")
  code.call("work")
  code.place("caught")
  code.output(:sp)
  code.halt()
  code.place("work")
  code.set(:r2, 100)
  code.call("down")
  code.swap_stack(:r0)
  last(edit code)
  code.place("down")
  code.add_constant(:r2, :r2, -1)
  code.jump_if_equal(:r2, :r13, "up")
  code.call("down")
  code.place("up")
  code.ret()
  Machine.new(code.finish(), tracing: Tracing {})
}

test "a trimmed stack keeps the frames and marks that it still has" {
  var machine = resumed_after_trimming((edit code) => {
    if each(true, false) { code.unwind(:r3) } else { code.ret() }
  })

  expect machine.run(1000) == :halted and machine.steps == 412 and machine.output == [1000]
}

test "tracing still knows where a trimmed stack's frames saved their return addresses" {
  var machine = resumed_after_trimming((edit code) => {
    code.push(:r2)
    code.ret()
  })

  violation = next_violation(edit machine)
  expect headline(violation) == (:return_mismatch, "work+4", 411, 1)
  expect violation.cause is some(:sp_moved(cause))
    and (cause.sp, cause.saved_at) == (998, 999)
    and cause.writer is some(:instruction(writer))
    and summary(writer) == (:push, "work+3", 410, 1, 1)
}

type Depth = Int where 0 <= it <= 300
type Exit = returns | throws | drops_marks | stays

// A coroutine makes a mark, then calls + 1 frames, then more marks. It may yield before it exits.
data Dive { calls: Depth, marks: Depth, yields: Bool, exit: Exit }

type Dives = List<Dive> where it.size <= 4

fn add_dive(edit code: Builder, name: Str, dive: Dive) {
  code.mark(:r3, "{name}.end")
  code.set(:r2, dive.calls)
  code.call("{name}.down")
  code.drop_mark(:r3)
  code.jump("{name}.end")
  code.place("{name}.down")
  code.jump_if_equal(:r2, :r13, "{name}.bottom")
  code.add_constant(:r2, :r2, -1)
  code.call("{name}.down")
  code.ret()
  code.place("{name}.bottom")
  for _ in 0..dive.marks { code.mark(:r4, "{name}.end") }
  if dive.yields { code.swap_stack(:r0) }
  match dive.exit {
    :returns => code.ret()
    :throws => code.unwind(:r3)
    :drops_marks => code.drop_mark(:r3)
    :stays => {}
  }

  code.place("{name}.end")
}

// Returns the bytes that a machine holds once this many coroutines have made the dives and yielded.
fn bytes_held(count: Int, dives: [Dive], tracing: Tracing?) -> Int {
  var code = starting_tasks(count, turns: dives.count(dive => dive.yields) + 1)
  for number, dive in dives { add_dive(edit code, "dive {number}", dive) }
  code.swap_stack(:r0)
  program = code.finish()
  tasks.isolated(limits: tasks.Limits { memory: 100_000_000 }, () => {
    var machine = Machine.new(program, memory_words: 2000, tracing: tracing)
    before = memory_left()
    expect machine.run(1_000_000) == :halted
    held = before - memory_left()
    expect machine.calls().is_empty()  // This also keeps the machine until it has been measured.
    held
  })
}

fn memory_left() -> Int {
  runtime.read(:memory_left) else panic("there's no limit on memory")
}

test "a suspended stack's memory follows what it holds, however it got there" (dives: Dives) {
  tracing = each_tracing().map(_ => Tracing { max_dead_tokens: 0 })
  frames = dives.sum(dive => if dive.exit is :drops_marks | :stays { dive.calls + 1 } else { 0 })
  marks = dives.sum(dive => if dive.exit == :stays { dive.marks + 1 } else { 0 })

  // The machine's own tables double now and then, so the cheapest of three coroutines is judged.
  held = List.filled_by(4, i => bytes_held(i + 1, dives, tracing))
  expect [1, 2, 3].any(i => held[i] - held[i - 1] <= 2000 + 200 * frames + 300 * marks)
}

// Giving memory back mustn't cost a copy of all that's held at each yield.
test "what a turn allocates follows its dive, however much the coroutine holds" (dive: Dive) {
  turn = Dive { ..dive, exit: each(Exit.returns, Exit.throws) }
  var code = starting_tasks(1, turns: 100)
  add_dive(edit code, "held", Dive { calls: 300, marks: 300, yields: false, exit: :stays })
  code.place("turn")
  add_dive(edit code, "turn", turn)
  code.swap_stack(:r0)
  code.jump("turn")
  var machine = Machine.new(code.finish(), memory_words: 2000)
  bytes = sim.bytes_allocated(() => { expect machine.run(1_000_000) == :halted })
  expect bytes <= 100_000 + 100 * 200 * (turn.calls + turn.marks + 2)
}
