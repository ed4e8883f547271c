// Which pages a sparse list has, and where it keeps each.

// Indexes have 64 bits, and a page has 2^6 of them.
internal type PageNumber = Int where 0 <= it < 1 << 58

// A rising list of numbers. It starts with all those below `near`, each of which is its own
// position, and goes on with `far`, which has to be searched.
internal type PageNumbers { internal readonly near: Size, internal readonly far: List<PageNumber> }
  claim every later, number in @far {
    @near <= number and every earlier in 0..later { @far[earlier] < number }
  }

// Makes the list of all the numbers below `count`.
internal fn PageNumbers.new(count: Size) -> PageNumbers { PageNumbers { near: count, far: [] } }

internal spec fn PageNumbers.size(self) -> Int { @near + @far.size }

internal inline fn PageNumbers.at(self, position: Int) -> PageNumber {
  proved require 0 <= position < @size()

  if position < @near { position } else { @far[position - @near] }
}

// One more than the highest number, or 0 if there's none.
internal inline fn PageNumbers.end(self) -> Int {
  if @far.last() is some(last) { last + 1 } else { @near }
}

// Returns the number's position, if it's there.
internal inline fn PageNumbers.find(self, number: PageNumber) -> Int? {
  claim if result is some(position) { 0 <= position < @size() and @at(position) == number }
  claim every position in 0..@size() {
    if @at(position) == number { result == position }
  }

  if number < @near { return number }
  if @far.is_empty() { return none }
  rank = @far_rank(number)
  if @far.get(rank) == number { @near + rank } else { none }
}

// Adds a number that isn't there yet, and returns its position.
internal fn PageNumbers.add(edit self, number: PageNumber) -> Int {
  proved require @find(number) is none
  claim @near == old @near and @far.size == old @far.size + 1 and @find(number) == result
  claim every other: PageNumber {
    other == number
      or @find(other) == (old self).find(other).map(at => if at < result { at } else { at + 1 })
  }

  rank = @far_rank(number)
  @far.insert(rank, number)
  @near + rank
}

// How many of the far numbers are below this one.
fn PageNumbers.far_rank(self, number: PageNumber) -> Size {
  claim result <= @far.size and every rank, held in @far { (held < number) == (rank < result) }

  @far.partition_point(held => held < number)
}
