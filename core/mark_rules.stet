// The rules about marks and unwinding, in the same form as those in rules.stet.

part of machine

spec fn keeps_mark_rules(before: Machine, after: Machine) -> Bool {
  opaque
  marks_keep_frames(before, after)
    and revives_no_frame(before, after)
    and gives_new_marks(before, after)
    and keeps_other_marks(before, after)
    and ends_marks(before, after)
}

// Making or dropping a mark changes no frame, and a new mark records where it was made.
spec fn marks_keep_frames(before: Machine, after: Machine) -> Bool {
  match before.next_instruction() {
    :mark(into, handler) => {
      mark = after.stack.marks.last() else return false
      after.stack.frames == before.stack.frames
        and mark.frames_then == before.stack.frames
        and (mark.token, mark.handler, mark.sp) == (after.value(into), handler, before.value(:sp))
    }
    :drop_mark(_) => after.stack.frames == before.stack.frames
    else => true
  }
}

// Unwinding only removes frames. It leaves just those that were live at the mark, and goes to the
// mark's handler.
spec fn revives_no_frame(before: Machine, after: Machine) -> Bool {
  :unwind(token) = before.next_instruction() else return true
  after.stack.frames.is_prefix_of(before.stack.frames) and any mark in before.stack.marks {
    mark.token == before.value(token)
      and after.stack.frames == mark.frames_then
      and after.pc == mark.handler
      and after.value(:sp) == mark.sp
  }
}

// A new mark's token has never been given out before.
spec fn gives_new_marks(before: Machine, after: Machine) -> Bool {
  :mark(into, _) = before.next_instruction() else return after.next_mark == before.next_mark
  after.value(into) == before.next_mark and after.next_mark == before.next_mark + tokens.spacing
}

// A mark lasts until its frame returns, or it or an earlier mark is used or dropped.
spec fn keeps_other_marks(before: Machine, after: Machine) -> Bool {
  (was, now) = (before.stack.marks, after.stack.marks)
  match before.next_instruction() {
    :call(_) | :call_computed(_, _) => identical(now, was)
    :mark(_, _) => now.size == was.size + 1 and identical(now[..was.size], was[..])
    :ret => {
      now.size <= was.size
        and identical(now[..], was[..now.size])
        and every i in now.size..was.size { was[i].depth == before.stack.frames.size }
    }
    :drop_mark(token) | :unwind(token) => {
      now.size < was.size
        and identical(now[..], was[..now.size])
        and was[now.size].token == before.value(token)
    }
    else => true  // See protects_stacks.
  }
}

// A mark ends when it or an earlier one is used or dropped, and when its frame or its stack ends.
spec fn ends_marks(before: Machine, after: Machine) -> Bool {
  match before.next_instruction() {
    :drop_mark(token) | :unwind(token) => {
      after.mark_has_ended(before.value(token)) and every mark in before.stack.marks {
        if mark.token > before.value(token) or mark.depth > after.stack.frames.size {
          after.mark_has_ended(mark.token)
        }
      }
    }
    :ret => every mark in before.stack.marks {
      if mark.depth == before.stack.frames.size { after.mark_has_ended(mark.token) }
    }
    :end_stack(_) => every mark in before.stack.marks { after.mark_has_ended(mark.token) }
    :discard_stack(token) => {
      discarded = before.parking.stack_for(before.value(token)) else return false
      every mark in discarded.stack.marks { after.mark_has_ended(mark.token) }
    }
    else => true
  }
}

// The rest are for the claims on Machine, which may only read its private fields.

// No mark has a token that's still to be given out.
spec fn marks_were_given(running: Stack, parking: Parking, next_mark: Word) -> Bool {
  has_given_marks(running, next_mark) and every key: Word {
    if parking.stack_for(key) is some(waiting) { has_given_marks(waiting.stack, next_mark) }
  }
}

// No two stacks have a mark with the same token.
spec fn marks_are_distinct(running: Stack, parking: Parking) -> Bool {
  every key: Word {
    if parking.stack_for(key) is some(waiting) {
      share_no_mark(running, waiting.stack) and every other_key: Word {
        if other_key != key and parking.stack_for(other_key) is some(other) {
          share_no_mark(waiting.stack, other.stack)
        }
      }
    }
  }
}

spec fn has_given_marks(stack: Stack, next_mark: Word) -> Bool {
  every mark in stack.marks { mark_was_given(mark.token, next_mark) }
}

spec fn share_no_mark(a: Stack, b: Stack) -> Bool {
  every one in a.marks, other in b.marks { one.token != other.token }
}
