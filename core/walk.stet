// Visits an update's slots in order, and skips those whose codes are of no interest.

import ./mask { Code, code_in, code_of }
import ./proofs/values { has_codes }
import ./shape { Shape, slot_is_in_word }

// Which slots a walk stops at. A change is a switch, or any code for a field.
pub type Stops = all | changes | switches | requirements

pub spec fn stops_at(stops: Stops, shape: Shape, update: [u8], index: Int) -> Bool {
  0 <= index < shape.slots.size
    and is_stop(stops, shape.slots[index].is_member(), code_of(update, index))
}

spec fn is_stop(stops: Stops, is_member: Bool, code: Code) -> Bool {
  match stops {
    :all => code != 0
    :changes => code > Int(is_member)
    :switches => is_member and code >= 2
    :requirements => is_member and code is 1 | 3
  }
}

pub type Walk {
  pub readonly done: Size = 0,  // The slots before this one have been visited or skipped.
  next_word: Size = 0,
  codes: u64 = 0,  // The word before that one.
  left: u64 = 0,   // The set of its slots that are still to be visited.
}

pub fn Walk.new() -> Walk { Walk {} }

// Whether this is a walk through that update.
pub spec fn Walk.is_through(self, stops: Stops, shape: Shape, update: [u8]) -> Bool {
  first = 32 * (@next_word - 1)
  @done <= min(first + 32, shape.slots.size)
    and @next_word <= shape.words.size
    and @left & ~mask.low_bits == 0
    and (@left == 0 or has_codes(update, @next_word - 1, @codes, first, shape.slots.size))
    and (every i in @done..first { not stops_at(stops, shape, update, i) })
    and every k in 0..32 {
      (code_in(@left, k) != 0) == (first + k >= @done and stops_at(stops, shape, update, first + k))
    }
}

// Returns the next slot to stop at, and its code.
pub inline fn Walk.next(edit self, stops: Stops, shape: Shape, update: [u8]) -> (Size, Code)? {
  proved require @is_through(stops, shape, update), shape.slots.size <= 4 * update.size
  claim @is_through(stops, shape, update)
  claim if result is some((index, code)) {
    old @done <= index
      and @done == index + 1
      and stops_at(stops, shape, update, index)
      and code == code_of(update, index)
      and every i in old @done..index { not stops_at(stops, shape, update, i) }
  } else {
    @done == old @done
      and every i in @done..shape.slots.size { not stops_at(stops, shape, update, i) }
  }

  claim never panics
  claim terminates

  while @left == 0 {
    decreases shape.words.size - @next_word

    if @next_word == shape.words.size { return none }
    busy = mask.next_busy_word(update, @next_word, shape.words.size)
    @codes = mask.word_at(update, busy * mask.slots_per_word, shape.slots.size)
    @left = stops_in(stops, shape.words[busy].members, @codes)
    @next_word = busy + 1
    proof word_has_stops(stops, shape, update, busy, @codes)
  }

  k = mask.first_in(@left)
  index = (@next_word - 1) * mask.slots_per_word + k
  proof first_is_next(self, stops, shape, update, k)
  @left &= @left - 1
  @done = index + 1
  (index, code_in(@codes, k))
}

// Returns the set of a word's slots to stop at.
inline fn stops_in(stops: Stops, members: u64, codes: u64) -> u64 {
  mask.touched(match stops {
    :all => codes
    :changes => codes & ~members
    :switches => codes & (members <<% 1)
    :requirements => codes & members
  })
}

proof fn word_has_stops(stops: Stops, shape: Shape, update: [u8], word_index: Size, codes: u64) {
  spec first = 32 * word_index

  require word_index < shape.words.size,
    has_codes(update, word_index, codes, first, shape.slots.size)

  spec members = shape.words[word_index].members
  claim every k in 0..32 {
    (code_in(stops_in(stops, members, codes), k) != 0) == stops_at(stops, shape, update, first + k)
  } by {
    slot_is_in_word(shape, first)
    code_is_stop(stops, members, codes, k)
    if first + k < shape.slots.size { slot_is_in_word(shape, first + k) }
  }
}

proof fn code_is_stop(stops: Stops, members: u64, codes: u64, k: Int) {
  require members & ~mask.low_bits == 0, 0 <= k < 32
  claim (code_in(stops_in(stops, members, codes), k) != 0)
    == is_stop(stops, code_in(members, k) != 0, code_in(codes, k))
}

proof fn first_is_next(walk: Walk, stops: Stops, shape: Shape, update: [u8], k: Size) {
  require walk.is_through(stops, shape, update), walk.left != 0, k == mask.first_in(walk.left)

  spec first = 32 * (walk.next_word - 1)
  claim walk.done <= first + k, stops_at(stops, shape, update, first + k)
  claim every i in walk.done..first + k { not stops_at(stops, shape, update, i) } by {
    prove code_in(walk.left, i - first) == 0
  }
}
