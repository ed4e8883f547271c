import ./layout { Layout }

test "truncating leaves the links as few and as narrow as the slots that are left need" {
  var roster = Roster<Int>.new(Layout {}.span(0))
  for _ in 0..100 { _ = roster.add_slot() }
  for slot in [7, 99] {
    roster.shift(Handle.from_word(u64(slot) | (1 << 40)), slot, slot)
  }

  roster.truncate(8)
  expect roster.links.size() == 8 and roster.links.is_wide
  roster.truncate(3)
  expect roster.links.size() == 4 and not roster.links.is_wide
}
