// What a machine that's tracing remembers, so that a violation can give its cause. It's all kept
// here, and none in a frame or a stack, so that a machine that isn't tracing doesn't pay for it.

import ./act { Act }
import ./code { Address, Word }
import ./deaths { Birth, Death, Deaths, Fate }
import ./stack { Mark, are_in_order, has_token }

// Turns tracing on, when it's passed to `Machine.new`.
pub data Tracing {
  // Every live token is remembered, and this many of those that died latest, of both kinds.
  max_dead_tokens: Size = 65_536,
}

// The value is kept to tell whether the host has changed the word since.
pub data Write { value: Word, by: Act }

pub type Tracer {
  // The last write to each address that has had one.
  pub readonly writes: Map<Word, Write> = Map(),
  // Where each frame of the running stack saved its return address, with the innermost last.
  pub readonly saved_at: List<Word> = [],
  // The same for each suspended stack that has run, by its token.
  pub readonly suspended: Map<Word, List<Word>> = Map(),
  pub readonly live: Map<Word, Birth> = Map(),
  pub readonly dead: Deaths,
}

pub fn Tracer.new(tracing: Tracing) -> Tracer {
  Tracer { dead: Deaths.new(tracing.max_dead_tokens) }
}

pub fn Tracer.note_write(edit self, address: Word, value: Word, by: Act) {
  @writes[address] = Write { value, by }
}

pub fn Tracer.enter_frame(edit self, saved_at: Word) { @saved_at.push(saved_at) }

// Forgets the running stack's frames, apart from the outermost `depth` of them.
pub fn Tracer.leave_frames(edit self, depth: Size) { @saved_at.truncate(depth) }

// Gives back the memory of the running stack's frames that have ended, as `Stack.trim` does.
pub fn Tracer.trim_frames(edit self) { @saved_at.shrink_to_fit() }

// Goes on with the frames of the stack that this token resumed, and returns those that it had.
pub fn Tracer.resume_frames(edit self, token: Word) -> ignorable List<Word> {
  replace(edit @saved_at, @suspended.swap_remove(token) else [])
}

pub fn Tracer.swap_frames(edit self, spent: Word, given: Word) {
  left = @resume_frames(spent)
  @suspended[given] = left
}

pub fn Tracer.discard_frames(edit self, token: Word) { @suspended.swap_remove(token) }

pub fn Tracer.note_birth(edit self, token: Word, target: Address, by: Act) {
  @live[token] = Birth { target, by }
}

pub fn Tracer.note_death(edit self, token: Word, fate: Fate) {
  proved require @live.has(token)

  claim @has_only_tokens_changed(old self)
  claim every other: Word {
    identical(@live.get(other), if other == token { none } else { (old @live).get(other) })
  }

  claim every death: Death {
    if @dead.has(death) and not (old self).dead.has(death) {
      death.token == token and (old self).would_note(death, fate)
    }
  }

  birth = @live.swap_remove(token) else panic("only a live token can die")
  @dead.add(Death { token, birth, fate })
}

// The marks die in order, so the oldest has to be first.
pub fn Tracer.note_deaths(edit self, marks: [Mark], fate: Fate) {
  proved require are_in_order(marks)
  proved require every token: Word {
    if has_token(marks, token) { @live.has(token) }
  }

  claim @has_only_tokens_changed(old self)
  claim @has_buried(old self, marks, fate)

  for mark in marks { @note_death(mark.token, fate) }
}

// Every frame and token ends. The writers are kept, since the words that they wrote are.
pub fn Tracer.note_restart(edit self) {
  claim @dead.capacity() == old @dead.capacity() and identical(@writes, old @writes)
  claim @saved_at.size == 0 and @suspended.size == 0
  claim every token: Word { not @live.has(token) }
  claim every death: Death {
    if @dead.has(death) and not (old self).dead.has(death) {
      (old self).would_note(death, :restarted)
    }
  }

  // As in a step, the marks die first, and the oldest of them first.
  dying = @live.keys().sorted_by(token => (@live[token].by.kind != :mark, @live[token].by.step))
  for done, token in dying {
    invariant @has_only_tokens_changed(old self)
    invariant every other: Word {
      identical(
        @live.get(other),
        if dying[..done].has(other) { none } else { (old @live).get(other) },
      )
    }

    @note_death(token, :restarted)
  }

  @suspended = Map()
  @saved_at = []
}

// Where the frames of a token's stack saved their return addresses.
pub spec fn Tracer.saved_by(self, token: Word) -> [Word] {
  if @suspended.get(token) is some(saved_at) { saved_at } else { [] }
}

pub spec fn Tracer.would_note(self, death: Death, fate: Fate) -> Bool {
  identical(@live.get(death.token), some(death.birth)) and identical(death.fate, fate)
}

pub spec fn Tracer.has_only_tokens_changed(self, earlier: Tracer) -> Bool {
  identical(
    (@dead.capacity(), @writes, @saved_at, @suspended),
    (earlier.dead.capacity(), earlier.writes, earlier.saved_at, earlier.suspended),
  )
}

// Whether just these marks have died since.
pub spec fn Tracer.has_buried(self, earlier: Tracer, marks: [Mark], fate: Fate) -> Bool {
  every token: Word {
    identical(
      @live.get(token),
      if has_token(marks, token) { none } else { earlier.live.get(token) },
    )
  }
    and every death: Death {
      if @dead.has(death) and not earlier.dead.has(death) {
        has_token(marks, death.token) and earlier.would_note(death, fate)
      }
    }
}
