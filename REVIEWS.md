# Reviews

## 2027-01-09, at 8210757
I read all of core/, and called the package from a separate project, through an optimized build.
- 100,000 random programs, each restarted three times, were stepped beside a twin with tracing on
  and a new machine with the same memory. They never differed. None of them loads an old token.
- Single steps, swaps, throws and restarts stayed quick with a million frames, marks and stacks.
- An empty program, no memory, limits of 2^56, extreme words as tokens and as sp, and odd place
  names gave no panic. A caller that writes the pc or the protected stack doesn't compile.

I found no way to redirect a return, use a token twice or revive a frame. I found two bugs.

### Bug 1: with tracing on, a restarted machine takes minutes to refuse dead tokens
**Input.** `main:` set r0 K. `again:` mark r1 done; drop_mark r1; add_constant r0 r0 -1;
jump_if_less r13 r0 again; load r2 r13 100; jump_if_equal r2 r13 done; unwind r1. `done:` halt.
Make one machine with 200 words and tracing on. For each input, restart it, put 1 at 100 and run it,
as README.md's loop does. Each run is refused, for the mark that it has just dropped.

**Right answer.** About as quick as a new machine for each input, which is what restarting is meant
to replace. The ticket's case 6 has 100,000 runs "well within ten seconds".

**What it did.** Every run was refused, but hundreds of times more slowly. A larger
`max_dead_tokens`, which README.md and the `forgotten` text both advise, makes it worse.

| K | Inputs | `max_dead_tokens` | One machine, restarted | A new machine for each |
|-:|-:|-:|-:|-:|
| 1 | 100,000 | the default | 13 s | 0.04 s |
| 1 | 1,000,000 | the default | 169 s | 0.3 s |
| 100 | 10,000 | 1,000,000 | 54 s | 0.07 s |
| 100 | 20,000 | 1,000,000 | 166 s | 0.14 s |

The second row takes 0.2 s with tracing off, and 0.1 s with 0 at 100, so that every run halts.

### Bug 2 (small): a token that was never used is said to have "already been used"
**Input.** A runtime makes a coroutine once, and keeps its token in memory. `main:` load r1 r13 0;
jump_if_different r1 r13 use; set_address r0 task; new_stack r1 r0 "co" sp; store r1 r13 0; halt.
`use:` swap_stack r1. `task:` landing "co"; halt. Run it, restart, run it again and print the
violation.

**Right answer.** A `spent_token`, as README.md says, but with a text that's true, since SPEC.md has
the package explain each violation. No instruction ever used this token.

**What it did.** It printed `spent_token at use (6), step 7, stack 0: the token has already been
used`. With tracing off, nothing else in the text corrects that, so the author would hunt for a
second resume that doesn't exist. With tracing on, that line contradicts the `restarted` cause.

### For the owner to decide
README.md or NOTES.md names each of these gaps. I tried them, and each could hurt a user.
1. **Once in a long while, a restarted program's tokens change order.** The program makes stacks A
   and B, swaps to A and back 10,000 times, and then does `jump_if_less` on their two tokens. Of
   3,000 runs on the same memory, runs 839, 1678 and 2517 took the other branch, with no warning. A
   scheduler that breaks ties by token would fail on an input, and then pass it on a new machine.
2. **A token that's left in memory can change the path** (the open question in NOTES.md). The
   program makes a stack, stores its token at 0, and swaps to the word that was there before, unless
   that's 0. After a restart it's refused as `spent_token`. A new machine with that memory halts.
3. **A cause can blame an earlier input.** One run stores 7 at 65534. The host zeroes memory,
   restarts, and puts 7 there itself. A bad return through that word then names the old run's store.
   Nothing but its step shows that it's from before the restart.
4. **Four mistakes aren't caught where they're made,** as you've already decided. A throw reaches
   the handler of a function that left by a tail call. A function that pushes a copy of its return
   address returns with sp one too low. An inner mark's token minus 256 unwinds to the outer mark.
   A swap with its token in sp is only noticed at the next push, as a `bad_address`.

## 2027-01-09, second review, at 500da67
The code is the same as above, so those two bugs still stand. I looked where that review didn't: at
the printed text, old tokens, memory use and other kinds of build.
- 150,000 random programs were run beside a separate model in Python, in optimized and development
  builds. Between runs the host restarted the machine, restored snapshots, changed and resized
  memory, and offered live, dead and earlier runs' tokens. Every violation's whole text agreed, with
  tracing off and at five sizes of `max_dead_tokens`. The model copies the package's wording and its
  layout of tokens, so it checks the facts in the text, and I judged the words by reading them.
- Tracing stayed quick with up to 900,000 live tokens, and over 100,000 refused runs on a heap of
  3 million traced words. A slot's first and last tokens stayed spent once it had run out.
- Copies of one machine in 64 tasks gave the answers that they give one by one. One program with
  64-bit arithmetic and a spent token ran correctly in JavaScript and in WebAssembly.

I found no way to redirect a return, use a token twice or revive a frame. I found two more bugs.

### Bug 3: suspended coroutines take gigabytes for calls that have already returned
**Input.** Each of N coroutines recurses D deep on a shared ordinary stack, returns all the way, and
yields. The machine has the default sizes. `main:` set_address r1 task; set r14 N. `again:`
new_stack r0 r1 "co" sp; swap_stack r0; add_constant r14 r14 -1; jump_if_less r13 r14 again; halt.
`task:` landing "co"; set r2 D; call down; swap_stack r0. `down:` add_constant r2 r2 -1;
jump_if_equal r2 r13 up; call down. `up:` ret.

**Right answer.** Tens of megabytes. There are never more than D frames in all, and no suspended
stack has any. README.md says that tracing takes 200 bytes for each word written and each live
token, 8 for each frame and 370 for each dead token, which is about 8 MB for the third row. The
tracing ticket lets it grow with those things, "but not with the length of the run".

**What it did.** It halted, with these peaks. In the third row, tracing adds 1,270 MB.

| N | D | Tracing off | Tracing on |
|-:|-:|-:|-:|
| 10,000 | 1 | 13 MB | 17 MB |
| 10,000 | 1,000 | 160 MB | 256 MB |
| 10,000 | 10,000 | 2,494 MB | 3,763 MB |
| 20,000 | 10,000 | 4,996 MB | 7,529 MB |

With the third row's calls made on the main stack, and as many coroutines left suspended, it takes
13 MB, or 19 MB with tracing on.

### Bug 4 (small): a mark that a restart ended is explained wrongly, as a stack's token is in bug 2
**Input.** Tracing is off, and `history_size` is a million. `main:` load r1 r13 0;
jump_if_different r1 r13 throw; mark r1 done; store r1 r13 0. `done:` halt. `throw:` unwind r1.
Run it, restart, run it again and print the violation.

**Right answer.** An `expired_mark`, with a text that allows for the restart. It shouldn't point to
the history either, since a restart empties that. The tracing ticket objected to the same words for
a word that was never a token: they send the author looking for a larger history, which can't help.

**What it did.** It printed "the mark was used or dropped, or its frame or an earlier mark has
ended", and "token 0x2000000000000000, which isn't in the history". The program has no call and no
other mark, and never used or dropped this one. That list of reasons also leaves out a stack's end,
and is all that's said of a mark at the bottom of a coroutine that has run `end_stack`.

### For the owner to decide
5. **Only `max_steps` limits the host's memory.** README.md's proofs hold "short of running out of
   memory", and `memory_words` doesn't bound frames, marks or stacks. With 100 words, a loop that
   forgets `drop_mark` took 1.5 GB in 100 million steps, which is half a second. With tracing on it
   took 2.3 GB in 20 million. A loop of `new_stack` took 3.8 GB in 100 million. Ten million rounds
   of `call` and `pop`, and then a `ret`, took 1.2 GB to report. So a leak in a runtime could kill
   its host before any violation explains it. Should the protected state have a limit?
