// The tokens that died latest. Finding one takes the same time however many there are.

import ./act { Act }
import ./code { Address, Word }
import ./violation { Reason }

// Where a token leads, and what made it.
pub data Birth { target: Address, by: Act }

pub data Death { token: Word, birth: Birth, fate: Fate }

pub type Fate = ended(Act, Reason) | restarted

// A ring that grows until it reaches its capacity. The entries from `next` on are the older ones.
pub type Deaths {
  pub readonly capacity: Size,
  entries: List<Death> = [],
  next: Size = 0,
  // Where each token was put, on this lap of the ring and the one before. A whole lap is forgotten
  // at once, since removing each token as it was overwritten made a traced swap twice as slow.
  this_lap: Map<Word, Size> = Map(),
  last_lap: Map<Word, Size> = Map(),
}
  claim @next <= @entries.size <= @capacity
  claim @next == @entries.size or @entries.size == @capacity
  claim every token: Word {
    if @this_lap.get(token) is some(found) { found < @next and @entries[found].token == token }
  }
  // Each entry's lap leads to it, or to a later one with the same token.
  claim every i, death in @entries {
    (if i < @next { @this_lap } else { @last_lap }).get(death.token) is some(found)
      and i <= found < (if i < @next { @next } else { @entries.size })
      and @entries[found].token == death.token
  }

pub fn Deaths.new(capacity: Size) -> Deaths { Deaths { capacity } }

pub fn Deaths.size(self) -> Size { @entries.size }

// Remembers a death, in place of the oldest if there's no more room.
pub inline fn Deaths.add(edit self, death: Death) {
  claim @capacity == old @capacity
  claim every other: Death {
    if @has(other) { identical(other, death) or (old self).has(other) }
  }

  if @capacity == 0 { return }
  if @next == @capacity {
    swap(edit @this_lap, edit @last_lap)
    @this_lap.clear()
    @next = 0
  }

  if @next < @entries.size { @entries[@next] = death } else { @entries.push(death) }
  @this_lap[death.token] = @next
  @next += 1
}

pub fn Deaths.find(self, token: Word) -> Death? {
  claim if result is some(death) { death.token == token and @has(death) }
  claim if result is none {
    every death: Death {
      if @has(death) { death.token != token }
    }
  }

  position = try (@this_lap.get(token) else @last_lap.get(token))
  death = try @entries.get(position)
  if death.token == token { death } else { none }
}

pub spec fn Deaths.has(self, death: Death) -> Bool {
  opaque
  any entry in @entries { identical(entry, death) }
}
