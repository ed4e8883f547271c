fn sieve_of(words: [u64], count: Size) -> Sieve {
  var sieve = Sieve(count)
  for word in words { sieve.add(word) }
  sieve
}

test "every word that was added gets through, whatever the size" (words: List<u64>, count: u8) {
  sieve = sieve_of(words, count)
  expect words.all(word => sieve.may_have(word))
}

test "few words get through that differ from those in slot, generation or owner" {
  difference = each(u64(1) << 20, u64(1) << 24, u64(1) << 48)
  words = List.filled_by(4095, slot => u64(slot) * 10)
  sieve = sieve_of(words, words.size)
  expect words.count(word => sieve.may_have(word + difference)) < words.size / 25
}
