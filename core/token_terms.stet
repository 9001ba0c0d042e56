// The words that the rules use about tokens. A token is given once, is then live, and at last is
// dead: a mark's has ended, and a stack's is spent (see `Parking.is_spent`).

part of machine

// Whether the machine has ever given out this token.
spec fn Machine.has_given(self, token: Word) -> Bool {
  @has_given_to_mark(token) or @has_given_to_stack(token)
}

spec fn Machine.has_given_to_mark(self, token: Word) -> Bool {
  @stack.has_mark(token) or @parking.has_mark(token) or @mark_has_ended(token)
}

spec fn Machine.has_given_to_stack(self, token: Word) -> Bool {
  @parking.stack_for(token) is not none or @parking.is_spent(token)
}

// Whether this is the token of a mark on any stack, or of a suspended stack.
spec fn Machine.is_live(self, token: Word) -> Bool {
  @stack.has_mark(token) or @parking.has_mark(token) or @parking.stack_for(token) is not none
}

// Whether this token is live, and its mark's handler or its stack's next instruction is here.
spec fn Machine.leads_to(self, token: Word, address: Int) -> Bool {
  @stack.has_handler(token, address)
    or @parking.has_handler(token, address)
    or @parking.stack_for(token)?.pc == address
}

// Whether this token was given to a mark that's no longer on any stack.
spec fn Machine.mark_has_ended(self, token: Word) -> Bool {
  mark_has_ended(token, @stack, @parking, @next_mark)
}

// The same, for the claims on Machine, which may only read its private fields.
spec fn mark_has_ended(token: Word, running: Stack, parking: Parking, next_mark: Word) -> Bool {
  mark_was_given(token, next_mark) and not running.has_mark(token) and not parking.has_mark(token)
}

// Whether this word was given to a mark, which may have ended since.
spec fn mark_was_given(token: Word, next_mark: Word) -> Bool {
  tokens.first_mark <= token < next_mark and token % tokens.spacing == 0
}

// The word that the next instruction would use as a token.
spec fn Machine.offered_token(self) -> Word? {
  match @next_instruction() {
    :unwind(token) | :drop_mark(token) => @value(token)
    :swap_stack(token) | :end_stack(token) | :discard_stack(token) => @value(token)
    else => none
  }
}

// The token that an instruction gave out.
spec fn given_token(before: Machine, after: Machine) -> Word? {
  match before.next_instruction() {
    :mark(into, _) | :new_stack(into, _, _, _) | :swap_stack(into) => after.value(into)
    else => none
  }
}

// Why the next instruction ends this token, if it does. See `only_endings_end_tokens`.
spec fn Machine.ending_of(self, token: Word) -> Reason? {
  match @next_instruction() {
    :unwind(used) if token == @value(used) => :used
    :drop_mark(used) if token == @value(used) => :dropped
    :unwind(used) | :drop_mark(used) if @stack.has_mark(token) and token > @value(used) => {
      :earlier_mark
    }
    :ret if @stack.has_innermost_mark(token) => :frame_returned
    :swap_stack(used) | :end_stack(used) if token == @value(used) => :resumed
    :discard_stack(used) if token == @value(used) => :discarded
    :end_stack(_) if @stack.has_mark(token) => :stack_ended
    :discard_stack(used) => {
      discarded = try @parking.stack_for(@value(used))
      if discarded.stack.has_mark(token) { :stack_ended } else { none }
    }
    else => none
  }
}
