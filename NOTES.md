# Notes

## Rules that must always hold
1. No store, to any address, changes my protected stack.
2. A return goes ahead only if both copies of its address agree exactly, and it goes there.
3. A computed call or jump only ever arrives at a landing with the label that it asked for.
4. Unwinding never brings back a frame that has ended.
5. A token of either kind works at most once, however many copies of it there are, and never after a
   restart. A machine never repeats a token, so a restarted one gives out different tokens from a
   new one. The order of tokens isn't promised.
6. A word that's within 255 of a token, and isn't that token, never unwinds, drops a mark, or
   resumes or ends a stack.
7. No stack ever holds more frames or marks than my `protected_limit`, and no machine more suspended
   stacks. Control flow that stays within that limit and keeps these rules is never refused.
8. A violation changes nothing, and tells me the expected target, the actual one and the calls that
   led there. Whatever it tells me is true, in its text as in its fields. So a cause names the
   instruction that really did it, and never one that belongs to another word or token.
9. The program that runs is the one that I built, instruction for instruction.
10. Tracing never changes what a program does, which tokens it gets, or where and why it's stopped.
11. However the program had stopped, a restart begins it again at its first instruction, with no
    calls in progress. It never changes a word of memory, or its size.

## Other rules
- A mark belongs to the frame that made it, so `setjmp` has to be inlined, and can't be a function.
- A new stack has no frame to return from, so it finishes with `end_stack`.
- `halt` isn't counted in `steps`, though a run needs one step to spare to reach it.
- A violation's text lists at most 20 calls and 20 live tokens. Its fields have them all.
- A site is named after the latest place at or before it, as in "parse+2", and code before the first
  place as in "address 2". Names aren't escaped, so a place that's itself called "parse+2" looks
  like that site. Their `address` fields tell them apart.
- Tracing keeps a word's writer when the host cuts that word off the end of memory. If the host puts
  it back, it's judged by what it then holds, as any other word is.
- A cause that names an instruction from before a restart gives the number that its stack had then.
- The tokens that a restart ends count toward `max_dead_tokens`. The marks die first and then the
  stacks' tokens, each with the oldest first.
