# Notes

## Open questions about the spec
None.

## Rules that must always hold
1. No store, to any address, changes my protected stack.
2. A return goes ahead only if both copies of its address agree exactly, and it goes there.
3. A computed call or jump only ever arrives at a landing with the label that it asked for.
4. A token resumes a suspended stack at most once, however many copies of it there are.
5. Unwinding never brings back a frame that has ended, and a mark's token works at most once.
6. Control flow that keeps these rules and stays within my `protected_limit` is never refused.
7. A violation changes nothing, and tells me the expected target, the actual one and the calls that
   led there.
8. A word that's within 255 of a token, and isn't that token, never unwinds, drops a mark, or
   resumes or ends a stack.
9. The program that runs is the one that I built, instruction for instruction.
10. A cause is true. It names the instruction that really did it, and never one that belongs to
    another word or token.
11. Tracing never changes what a program does, which tokens it gets, or where and why it's stopped.
12. A restart never changes a word of memory, or its size.
13. However the program had stopped, a restart begins it again at its first instruction, with no
    calls in progress.
14. A restarted machine gives out different tokens from a new one, since it never repeats a token,
    and the old ones never work. The order of tokens isn't promised.
15. No stack ever holds more frames or marks than my limit, and no machine more suspended stacks.
16. Whatever a violation tells me is true, in its text as in its fields.

## Other rules
- Using or dropping a mark also ends the marks that were made after it on that stack, as leaving a
  `try` leaves those inside it.
- A mark belongs to the frame that made it, so `setjmp` has to be inlined, and can't be a function.
- A new stack has no frame to return from, so it finishes with `end_stack`.
- A machine has 2^30 slots for suspended stacks, which is all that a token can name. A slot that has
  given out all of its tokens is never used again or freed, so a machine grows by about 100 bytes
  for every 16 million swaps. Needing more slots would take about 100 GB, and panics as running out
  of memory does.
- A violation's text lists at most 20 calls and 20 live tokens. Its fields have them all.
- A site is named after the latest place at or before it, as in "parse+2", and code before the first
  place as in "address 2". Names aren't escaped, so a place that's itself called "parse+2" looks
  like that site. Their `address` fields tell them apart.
- `halt` isn't counted in `steps`, though a run needs one step to spare to reach it.
- A word that was never a token has no cause, even with tracing on, since no instruction made it.
- A forgotten token still has its target if the history has it.
- Tracing keeps a word's writer when the host cuts that word off the end of memory. If the host puts
  it back, it's judged by what it then holds, as any other word is.
- A restart ends every live token. It's then refused as an `expired_mark` or a `spent_token`, since
  the machine did give it out.
- Tracing keeps its writers and dead tokens across a restart, so a cause may name an instruction from
  before it, with the number that its stack had then.
- A token that a restart ended has the cause `restarted`, which names only the instruction that made
  it. Such tokens count toward `max_dead_tokens`. The marks die first and then the stacks' tokens,
  each with the oldest first.
