// Moves all the numbers of a BitSet up at once, which the library has no call for.
//
// Careful: this takes bit n of word k in `BitSet.key()` to stand for the number 64 * k + n. That's
// the layout that `BitSet.of_words` takes, but `key` is only meant for looking a set up in a Map,
// and its layout isn't promised. The proof of `raised` also works only because the prover reads the
// library's code. So if that proof or this module's test fails after an upgrade, look there first.

import bitset { BitSet }

// Returns the set with `offset` added to each number, and with all the numbers below `offset`. It
// moves a word of bits at a time, since a stack that's built from the top moves every set each
// time.
pub fn raised(set: BitSet, offset: Size) -> BitSet {
  claim every b: Int {
    result.has(b) == (b >= 0 and (b < offset or set.has(b - offset)))
  }

  (words, skipped, shift) = (set.key(), offset / 64, offset % 64)
  var moved = List.filled(skipped + words.size + 1, u64.max_value())
  moved[skipped] = shifted(words.first() else 0, u64.max_value(), shift)
  for at in 1..words.size {
    moved[skipped + at] = shifted(words[at], words[at - 1], shift)
  }

  if words.last() is some(last) { moved[skipped + words.size] = shifted(0, last, shift) }

  prove every b: Int {
    set.has(b) == (b >= 0 and has_bit(word_at(words, b / 64), b % 64))
  }

  BitSet.of_words(moved)
}

// Shifts a word up, and fills it from the top of the word before it.
fn shifted(word: u64, before: u64, shift: Int) -> u64 {
  require 0 <= shift < 64

  claim every bit in 0..64 {
    has_bit(result, bit)
      == if bit < shift { has_bit(before, 64 + bit - shift) } else { has_bit(word, bit - shift) }
  }

  // This is `before >> (64 - shift)`, in two steps since a u64 can't be shifted by 64 at once.
  // With the shift 0, it gives 0.
  (word <<% shift) | ((before >> 1) >> (63 - shift))
}

// A set's words, as if all the bits before them were set.
spec fn word_at(words: [u64], at: Int) -> u64 {
  if at < 0 { u64.max_value() } else { words.get(at) else 0 }
}

spec fn has_bit(word: u64, bit: Int) -> Bool { 0 <= bit < 64 and ((word >> bit) & 1) == 1 }
