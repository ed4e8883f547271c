// A small summary of a set of words, which rules out nearly all others in one read.

// Each word that's added sets two bits of one block, as in a Bloom filter. The number of blocks is
// a power of two.
internal type Sieve { blocks: List<u64> } where blocks.size > 0

// At this load, about one word in 60 gets through by chance.
const most_words_per_block = 4

// More than `count` words can be added, but then more get through by chance.
internal fn Sieve.new(count: Size) -> Sieve {
  Sieve { blocks: List.filled(1 << (count / most_words_per_block).bit_width(), 0) }
}

internal inline fn Sieve.add(edit self, word: u64) {
  claim @may_have(word)
  claim every other: u64 {
    if (old self).may_have(other) { @may_have(other) }
  }

  @blocks[@block_of(word)] |= bits_of(word)
}

// This is true of every word that was added, and of a few others.
internal inline fn Sieve.may_have(self, word: u64) -> Bool {
  @blocks[@block_of(word)] & bits_of(word) == bits_of(word)
}

inline fn Sieve.block_of(self, word: u64) -> u64 { (hash(word) >> 24) & u64(@blocks.size - 1) }

inline fn bits_of(word: u64) -> u64 {
  (u64(1) << (hash(word) >> 58)) | (u64(1) << ((hash(word) >> 52) & 63))
}

inline fn hash(word: u64) -> u64 { word *% 0x9e37_79b9_7f4a_7c15 }
