// The tokens that died latest. Finding one takes the same time however many there are.

import ./act { Act }
import ./code { Address, Word }
import ./ring { Ring }
import ./violation { Reason }

// Where a token leads, and what made it.
pub data Birth { target: Address, by: Act }

pub data Death { token: Word, birth: Birth, fate: Fate }

pub type Fate = ended(Act, Reason) | restarted

pub type Deaths {
  ring: Ring<Death>,
  // Where each token was put, on this lap of the ring and the one before. A whole lap is forgotten
  // at once, since removing each token as it was overwritten made a traced swap twice as slow.
  this_lap: Map<Word, Size> = Map(),
  last_lap: Map<Word, Size> = Map(),
}
  claim every token: Word {
    if @this_lap.get(token) is some(found) {
      found < @ring.next and @ring.entries[found].token == token
    }
  }
  // Each entry's lap leads to it, or to a later one with the same token.
  claim every i, death in @ring.entries {
    (if i < @ring.next { @this_lap } else { @last_lap }).get(death.token) is some(found)
      and i <= found < (if i < @ring.next { @ring.next } else { @ring.entries.size })
      and @ring.entries[found].token == death.token
  }

pub fn Deaths.new(capacity: Size) -> Deaths { Deaths { ring: Ring.new(capacity) } }

pub fn Deaths.capacity(self) -> Size { @ring.capacity }

pub fn Deaths.size(self) -> Size { @ring.entries.size }

// Remembers a death, in place of the oldest if there's no more room.
pub inline fn Deaths.add(edit self, death: Death) {
  claim @capacity() == (old self).capacity()
  claim every other: Death {
    if @has(other) { identical(other, death) or (old self).has(other) }
  }

  if @ring.capacity == 0 { return }
  @ring.add(death)
  position = @ring.next - 1
  if position == 0 {
    swap(edit @this_lap, edit @last_lap)
    @this_lap.clear()
  }

  @this_lap[death.token] = position
}

pub fn Deaths.find(self, token: Word) -> Death? {
  claim if result is some(death) { death.token == token and @has(death) }
  claim if result is none {
    every death: Death {
      if @has(death) { death.token != token }
    }
  }

  position = try (@this_lap.get(token) else @last_lap.get(token))
  death = try @ring.entries.get(position)
  if death.token == token { death } else { none }
}

pub spec fn Deaths.has(self, death: Death) -> Bool {
  opaque
  any entry in @ring.entries { identical(entry, death) }
}
