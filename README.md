# shadowcore

shadowcore is a Stet package that simulates an invented processor core, which guards calls and
returns. If you write a language runtime, you can use it to check that your exceptions, coroutines
and computed calls would work on such a processor.

The core keeps a second copy of each return address on a protected stack that has no address.
Computed calls have to land on a matching label. Unwinding and swapping stacks take single-use
tokens. When a program breaks a rule, the core stops before that instruction and explains why.

## A first program
You write a program with a `Builder`, run it on a `Machine`, and read the `Violation` if the core
refuses it. To try that, make a project and add this folder to it:

```sh
stet new trial tool empty
cd trial
stet add PATH/TO/THIS/FOLDER local/shadowcore
```

Put this in src/main.stet. It builds a function that overwrites its own return address.

```stet
import local/shadowcore { Builder, Machine }

fn main() {
  var code = Builder.new()
  code.place("main")
  code.call("parse")
  code.halt()

  code.place("parse")
  code.set_address(:r0, "admin")
  code.store(:r0, :sp)  // This overwrites the return address.
  code.ret()

  code.place("admin")
  code.halt()

  var machine = Machine.new(code.finish())
  match machine.run(1000) {
    :halted => Console.print("output: {machine.output}")
    :out_of_steps => Console.print("still running")
    :violation(violation) => Console.print("{violation}")
  }
}
```

`stet run src/main.stet` then prints where the program was stopped, and how it got there:

```text
return_mismatch at parse+2 (4), step 3, stack 0: the two copies of the return address differ
  expected: main+1 (1)
  actual:   admin (5)
  calls in progress, innermost first:
    parse (2), called from main (0)
  history, oldest first:
    step 0, stack 0: call main -> parse
```

A `Violation` has all of that as fields too: `kind`, `at`, `step`, `stack`, `expected`, `actual`,
`calls` and `history`.

That shows where the damage was noticed. To see which instruction did it, turn tracing on: add
`Tracing` to the import, and make the machine with
`Machine.new(code.finish(), tracing: Tracing {})`. The violation then has a `cause` as well:

```text
  cause:    overwritten: sp is 65535, and the return address was saved at 65535
    the word at sp was written by the store at parse+1 (3), step 2, stack 0, inside 1 call:
      parse (2), called from main (0)
```

demo/main.stet has a generator that throws, and four mistakes that the core catches. To see them,
run `stet run demo/main.stet` in this folder.

## What you can rely on
The compiler proves these for every program, with tracing on or off:
- No store can change a protected stack.
- A return goes ahead only if both copies of its address agree, and a computed call or jump only
  arrives at a landing with its label.
- A token works at most once on a machine, and unwinding never brings back a frame that has ended.
- An instruction is only refused if it breaks a rule, goes outside memory or the code, or would pass
  the machine's limit. It then changes nothing.
- A violation's fields have the right addresses, tokens, calls and history.
- From the same state, an instruction does the same with tracing on as with it off.

A violation's text, the names of its sites and the choice of which dead tokens tracing remembers are
only tested. So is the use of time and memory. "What's proved, in full" and "What's only tested"
have the whole lists.

## The instructions
There are 16 registers of 64 bits, `:r0` to `:r14` and `:sp`. Memory is addressed in words, and the
ordinary stack grows down from its end. Code is kept apart from memory, and starts at its first
instruction. Each of these is a method of `Builder`, and core/builder.stet has the details.

| Instruction | What it does |
|-|-|
| `call(place)` | Pushes the return address on both stacks, and jumps. |
| `ret()` | Pops both copies, which have to be equal. |
| `landing(label)` | Lets computed calls and jumps with this label arrive here. |
| `call_computed(target, label)`, `jump_computed(target, label)` | Goes to the address in a register, which has to be a landing with this label. |
| `mark(into, handler)` | Begins a `try`, and gives a token that's good until it's used or this frame ends. |
| `unwind(token)` | Throws: ends the frames entered since the mark, restores sp and goes to the handler. |
| `drop_mark(token)` | Ends a `try` in which nothing was thrown. |
| `new_stack(into, entry, label, sp)` | Makes a suspended stack that will start at a landing, and gives its token. |
| `swap_stack(token)` | Resumes that stack, and replaces the token with one for the stack that was running. |
| `end_stack(token)` | Ends the running stack, resumes that one, and replaces the token with 0. |
| `discard_stack(token)` | Ends that stack without running it. |
| `load`, `store`, `push`, `pop` | Use ordinary memory. |
| `set`, `set_address`, `move`, `add`, `add_constant`, `subtract`, `multiply`, `bit_and`, `bit_or`, `bit_xor` | Set a register. Arithmetic wraps. |
| `jump`, `jump_if_equal`, `jump_if_different`, `jump_if_less` | Go to a place. |
| `output(value)`, `halt()` | Add a word to `machine.output`, or stop. |

`place(name)` names the next instruction, and `finish()` fails if a name is missing or repeated.

These choices may matter to your runtime:
- A program can't read the protected stack.
- A return compares the two addresses and doesn't check sp, since some runtimes move their stacks.
- A jump ends no frame and no mark, even when it serves as a tail call. So drop a mark before you
  jump away, or a later throw can still reach its handler.
- Unwinding doesn't cross stacks. A coroutine catches its own exception and swaps back, and its
  caller throws again.
- A swap or an `end_stack` accepts a token that's kept in sp, and leaves the new token or 0 there.
  The resumed stack's own sp is then lost.

## Running a machine
These are a machine's defaults:

```stet
Machine.new(program, memory_words: 65_536, history_size: 32, tracing: none, protected_limit: 1_048_576)
```

`run(max_steps)` carries on from where it last stopped, so `run(1)` takes a single step. Between
runs you can change `memory`, use `register` and `set_register`, and read `pc`, `steps`, `calls()`
and `history()`.

## Tracing
With tracing on, a `return_mismatch` and a refused token have a `cause`, whatever the history's
size. No other violation has one, and nor does a word that was never a token.

A cause names each instruction as a `Culprit`: its `kind` (a computed call counts as a call), site,
step and stack, the innermost 8 `calls` in progress just before it ran, and their full `depth`. If
it ran before the latest restart, `before_restart` is true, and the text says so. core/cause.stet
has all the fields.

| Cause | What it says |
|-|-|
| `overwritten` | sp is where this frame's call saved its return address. It gives both, and the `writer` of the word at sp. |
| `sp_moved` | The same, but sp is somewhere else. |
| `token` | The `mark`, `new_stack` or `swap_stack` that `made` the token. If it's dead, also what `ended` it, and the reason. |
| `restarted` | A restart ended the token. It gives the instruction that made it. |
| `forgotten` | The token died too long ago. Run again with a larger `max_dead_tokens`. |

The writer is the last store, push or call that wrote the word, on any stack, even if it left the
value the same. If the word no longer holds what that wrote, the writer is the `host`. A word that
no instruction wrote is `never_written` if it holds 0, and otherwise the host's. If sp is outside
memory, there's no writer. **A change by the host that leaves a word as it was can't be seen.**

A mark ends for one of the reasons `used`, `dropped`, `earlier_mark` (one was used or dropped, even
if that also ended this mark's frame), `frame_returned` and `stack_ended`. A stack's token is
`resumed` or `discarded`.

Tracing remembers every live token, and the dead ones of both kinds that died latest:
`Tracing { max_dead_tokens: 65_536 }` shows the default, and it may be 0. Of those that die in one
step, marks die first, oldest first, and then the stack's token. A remembered token's target is
given even if the history has lost it, and a forgotten one's is given if the history still has it.
Tracing keeps its records across runs and restarts, and a copy of a machine has its own.

## Restarting
`machine.restart()` begins the program again and keeps its memory, whether it has halted, been
refused, run out of steps or not run at all.

```stet
for input in inputs {
  machine.restart()
  machine.memory[100] = input
  if machine.run(1000) is :violation(violation) { Console.print("{input}: {violation}") }
}
```

The pc and the registers are then 0, except for sp, which is just past the end of memory as it is
now. The running stack is stack 0, and the next is stack 1. There are no calls, marks or suspended
stacks, and the output and the history are empty. `steps` carries on, and the history's size,
the limit and your choice of tracing stay as they were.

**A token from before a restart never works after it,** even if it's still in memory, so make your
marks and coroutines again. An old token is refused as an `expired_mark` or a `spent_token`, and
only tracing can say where it led, or that the restart ended it. The new tokens are different words.
So the program takes the path that it would on a new machine with that memory, unless it uses an old
token or depends on a token's bits. The order of tokens isn't promised, either: which of two is
smaller can change from one run to the next.

## The limit
`protected_limit` stops a leak in a runtime, and explains it. It's the most frames that one stack
may hold, the most marks that one stack may hold, and the most suspended stacks. Each is counted
apart, and it may be 0.

A call, a computed call, a `mark` or a `new_stack` that would pass it is refused as
`protected_full`, unless it breaks another rule too, which is then reported. `expected` is
`at_most(limit)`, and `actual` is `too_many` of `frames`, `marks` or `suspended_stacks`. There's no
cause. Nothing else is refused for the limit, not even a swap.

**It isn't a limit on the host's memory.** It doesn't bound:
- The total over all stacks. Each suspended stack may hold as many frames and marks as the limit
  allows, so only `max_steps` bounds a program that leaks deep stacks.
- `memory`, `output` or the history, or a violation's own lists of calls and tokens.
- Tracing's records of written words and dead tokens (see "Speed and memory").
- The slots that have given out all of their tokens, about 100 bytes for every 16 million swaps.

## Tokens
A token is a word that stands for a mark or a suspended stack, and works once.

Any two tokens that a machine gives out differ by at least 256. So one that's off by 1 to 255, or
has a flag left in its low 8 bits, is refused as `not_a_token`, and said to be never a token. A
bigger slip may still hit another token.

Tokens are ordinary words, and aren't secret. The same run always gives the same ones, and two
machines may give out the same ones. A copy of a machine is a snapshot, with its own to spend.

With tracing off, the core forgets a token once it's dead, so a violation says where that token led
only if it's still in the history. If it isn't, run again with tracing, or a larger `history_size`,
which won't help if a restart has emptied the history since. The first line of the text lists every
way that such a token can end, and tracing says which it was. For a word that was never a token
of either kind, `actual` is `never_a_token`.

In its life, a machine can give out 2^53 tokens for marks, and 2^54 - 2^30 for stacks (2^24 - 1 from
each of 2^30 slots, which each hold one suspended stack at a time). It panics if it needs more.
That many slots would take about 100 GB. A slot that has given out all of its tokens is never used
again or freed.

## What's proved, in full
These hold for every program and every call of `run`, whatever is in memory and the registers, with
tracing on or off. The rules are stated in the six files core/*rules.stet, using the terms in
core/token_terms.stet, and most are claimed in core/machine.stet.

**Runs**
- A new machine has no frames, marks or suspended stacks.
- A run does nothing but run instructions that keep the rules below. Only `run` and `restart` change
  a protected stack, a token, the history or tracing's records.
- A run stops only when its steps are used up, at a halt, or at an instruction that breaks a rule,
  leaves memory, would pass the limit or is past the end of the code. That instruction changes
  nothing.
- No stack, running or suspended, ever holds more frames or marks than the `protected_limit` that
  the machine was made with, and no more stacks than that are ever suspended.
- Short of running out of memory, a run always ends, and can only panic at the checks that are named
  at the end of "What's only tested". No index or conversion anywhere in the package can panic.

**Restarts**
- A restart never changes a word of memory, its size, the count of steps or the program.
- However the program had stopped, a restart leaves it at its first instruction with no calls in
  progress. The registers, stacks, output, history and choice of tracing are as "Restarting" says.
- It ends every live token. No token from before it ever works again, or is given out again.
- With tracing on, it keeps the record of what wrote each word. A cause only blames a restart for a
  token that was live until then.

**Calls and jumps**
- No store changes a protected stack, running or suspended. Nor does any other instruction, apart
  from calls, returns and those that make or use a token.
- A call saves the next instruction's address in both places. A return goes ahead only if the two
  copies are equal, and it goes there.
- A computed call or jump, or a new stack, only starts at a landing with its label.
- Arithmetic, loads, stores and direct jumps give the right results. No instruction changes a
  register or a word of memory, or goes anywhere, other than as core/builder.stet describes.

**Tokens**
- A suspended stack's token works once, and never again on that machine. It resumes the protected
  stack with the frames and marks that it had, at the instruction where it was left. It restores sp
  too, unless the token is kept in sp.
- No token is given to two stacks. Until it's used, no instruction spends it or changes its stack.
- Unwinding only removes frames, and leaves just those that were live when the mark was made.
- A mark ends when it or an earlier mark of its stack is used or dropped, when its frame or its
  stack ends, or at a restart. Nothing else ends it, not even a tail call, which is only a jump.
- Once a mark has ended, its token never works again, and is never given to another mark.
- Any two tokens of a machine, of either kind, live or dead, differ by at least 256, and each is far
  above any address. All five instructions that take a token refuse a word that's 1 to 255 away from
  one, as `not_a_token`, and say that it was never a token.

**Violations**
- A violation has the right kind, instruction, step and stack, the expected and the actual address,
  label or token, the calls in progress and the history. For a refused token, it lists the ones
  that would have worked. It says where that token leads if it's still live, and otherwise where it
  led, if tracing or the history still has that.
- A `protected_full` has the limit and what's full, and is only given if nothing else is wrong.
- A refused word is said to be never a token just when the machine hasn't given it out as one.
- The history has the latest `history_size` events since any restart, in order. An event is a call,
  a return, a computed jump, or an instruction that makes or uses a token.

**Tracing** (core/cause_rules.stet)
- From the same state, an instruction does exactly the same with tracing on as with it off, and
  gives the same token. A run stops at the same instruction, with the same kind of violation.
- With tracing on, a `return_mismatch` has a cause, and so does a refused token that the machine
  gave out. No other violation has one.
- A return's cause has sp and the address where this frame's call saved its return address, and says
  `overwritten` just when they're equal. Its writer is as "Tracing" says.
- A live token's cause names the instruction that made it, and never says that it has ended.
- A dead token's cause is either `forgotten`, or names the instruction that made it and what ended
  it: a restart, or an instruction and the reason. Which ones are remembered is only tested.
- Each instruction in a cause has the right kind, address, step, stack, depth and innermost calls.
  `before_restart` is true just when its step is one from before the latest restart.

**The builder** (core/builder.stet)
- A new builder is empty. Each method adds just the instruction of its name, with the operands and
  the place or label that it was given, and leaves what was built before as it was. `move` adds an
  `add_constant` of 0, `set_address` adds a `set`, and `place` only names the next instruction.
- Labels with different names never match.
- `finish` fails just when a place is missing or repeated. Otherwise it fills in the address of each
  place that an instruction names, and changes nothing else. A machine runs just that program.
- `Program.address_of` gives each place's address, and none for any other name.

The proofs stop at one machine: a copy is a snapshot, whose tokens can be spent again. They follow
`Machine`'s public methods, so they wouldn't cover a function added to its module that changed a
machine some other way.

## What's only tested
Tests check these, and no proof does:
- That the offset of a `load` or a `store` is 0 when it's left out.
- That `protected_limit` is 1,048,576 when it's left out.
- That a machine can give out as many tokens as "Tokens" says, which is tried at each limit's edge.
- That the dead tokens that tracing remembers are the `max_dead_tokens` that died latest.
- That `new` and `restart` leave a machine in the same state with tracing on as with it off, so that
  it goes on to give out the same tokens.
- That a new machine doesn't mistake some word for the token of a mark that has ended.
- That a restarted program takes a new machine's path, within the limits that "Restarting" gives.
- That a restart is as quick with a large memory.
- That a suspended stack's memory follows what it holds, and that a yield doesn't copy all of that.
- That a refusal takes no more work when more dead tokens are remembered.
- That tracing keeps nothing else for a stack that has ended.
- A violation's text, including that it allows for the way that a dead token really ended.
- The names of a violation's sites, and which place a `BuildError` names.
- That building a program or printing a violation never reaches a call of `panic`.

The control flow and the causes are also compared with a plain model, on random operations, restarts
and small limits (tests/model/). The core is tried at the default limit, and at half a million
places and millions of steps (tests/limit.tests, tests/scale.tests, tests/runs.tests).

These are checked at run time, and would panic: that the 64-bit counts of steps and stacks don't
overflow, that the machine hasn't run out of tokens for marks or slots for stacks, and that the
builder has kept track of each place and label.

## Speed and memory
These are bench/main.stet's average times for an instruction, on one server core. Tracing costs
nothing when it's off.

| Program | Tracing off | Tracing on |
|-|-:|-:|
| Arithmetic | 1.2 ns | 4 ns |
| Recursive calls | 2.3 ns | 10 ns |
| Exceptions | 2.6 ns | 17 ns |
| Swaps | 6.5 ns | 30 ns |
| Going 10,000 calls deep between yields | 2.2 ns | 10 ns |
| Starting a million coroutines | 19 ns | 240 ns |
| Stores, inside no calls | 1.2 ns | 7 ns |
| Stores, inside 100,000 calls | 1.3 ns | 8.5 ns |

With tracing off, those million coroutines are started in about 0.15 s, and a violation a million
calls deep is gathered in less than 0.1 s.

A restart takes about 20 ns, with 200 words of memory or 10 million, plus the time to end the tokens
that are live. A million stacks and a million marks take 4 ms, or 0.7 s with tracing on.

A suspended stack takes about 90 bytes, and 16 for each frame and 32 for each mark that it holds. It
may have room for a few times that many, or a few dozen more, and a swap gives back the rest. So
10,000 coroutines that each went 10,000 deep and returned take 2 MB, or 16 MB with tracing on.

Tracing takes about 200 bytes for each word of memory that the program has written and each live
token, 8 for each frame, and about 450 for each dead token that it remembers, which is 30 MB by
default. A run that kept making and ending tokens took 30 MB after 600 million steps. Refusing a
dead token takes the same time however many are remembered: 100,000 short refused runs take 0.04 s.

## Working on the package
shadowcore.stet lists what users can import. The code and its rules are in core/, where machine.stet
is the place to start. Each file in tests/ is about one behavior, and begins by saying which. Run
`stet test` as you work, and `stet prove` when a change is done. NOTES.md has the rules to keep.
