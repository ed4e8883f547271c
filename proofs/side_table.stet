// Lemmas about a side table.

part of side_table

internal proof fn lookups_follow_rows<T: Owned, V: Owned>(table: SideTable<T, V>, store: Store<T>) {
  require table.is_for(store)

  claim every handle: Handle<T> {
    identical(
      table.get(store, handle),
      if store.has(handle) { table.kept_for(handle) } else { none },
    )
  } by {
    if store.has(handle) { get_finds_value(table.rows, handle) }
  }
}

// An edit in place changes no other handle's value.
internal fn edit_through_get(
  edit table: SideTable<Text, Int>,
  store: Store<Text>,
  handle: Handle<Text>,
  new_value: Int,
) {
  require table.is_for(store)
  claim table.is_for(store) and identical(table.backlog, old table.backlog)
  claim every other: Handle<Text> {
    (other == handle and store.has(handle)) or table.kept_for(other) == (old table).kept_for(other)
  }

  if edit table.get(store, handle) is some(value) { value = new_value }
  prove every slot: u64 {
    slot == table.rows.span.slot(handle.word)
      or identical(table.rows.at(slot), (old table).rows.at(slot))
  }

  proof lookups_follow_rows(old table, store)
}

// `listed` has each value that `get` finds, once, and nothing else.
internal proof fn values_are_listed<T: Owned, V: Owned>(table: SideTable<T, V>, store: Store<T>) {
  require table.is_for(store)

  spec list = table.listed(store)

  claim every row in list { identical(table.get(store, row.handle), some(row.value)) }
  claim every handle: Handle<T> {
    table.get(store, handle) is none or any row in list { row.handle == handle }
  }

  claim every later, row in list {
    every earlier in 0..later { list[earlier].handle != row.handle }
  }

  lookups_follow_rows(table, store)
  rows_are_listed(table.rows)
  live_rows_are_listed(table, store, table.rows.listed().size)
}

proof fn live_rows_are_listed<T: Owned, V: Owned>(
  table: SideTable<T, V>,
  store: Store<T>,
  count: Int,
) {
  require 0 <= count <= table.rows.listed().size
  decreases count

  spec all = table.rows.listed()
  spec live = table.live_rows(store, count)

  claim every row in live {
    store.has(row.handle)
      and identical(table.kept_for(row.handle), some(row.value))
      and table.rows.position_of(table.rows.span.slot(row.handle.word)) < count
  }

  claim every position in 0..count {
    not store.has(all[position].handle) or any row in live { row.handle == all[position].handle }
  }

  claim every later, row in live {
    every earlier in 0..later { live[earlier].handle != row.handle }
  }

  if count > 0 {
    rows_are_listed(table.rows)
    live_rows_are_listed(table, store, count - 1)
  }
}

proof fn live_rows_come_first<T: Owned, V: Owned>(
  table: SideTable<T, V>,
  store: Store<T>,
  lower: Int,
  higher: Int,
) {
  require 0 <= lower <= higher <= table.rows.listed().size
  decreases higher - lower

  spec fewer = table.live_rows(store, lower)
  spec more = table.live_rows(store, higher)

  claim fewer.size <= more.size and identical(more[..fewer.size], fewer)
  if lower < higher { live_rows_come_first(table, store, lower, higher - 1) }
}
