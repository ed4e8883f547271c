// Laws about saving and loading.

part of proved

// The decoders here only stand for a caller's that doesn't panic.
fn text_of(bytes: [u8]) -> Text fails NotText { bytes.utf8() else fail NotText {} }

fn tag_of(bytes: [u8]) -> Int { bytes.size }

pub data NotText {}

// No bytes make a step of loading panic, whichever steps came before it.
pub fn any_store_is_safe_to_load(edit loading: Loading) -> Store<Text> {
  claim never panics

  loading.next_store(text_of)
}

// Whatever the bytes, and whatever has been done to the store, a loaded table makes a Tagged with
// it. So every law about side values holds for the two.
pub fn any_table_is_safe_to_load(edit loading: Loading, take store: Store<Text>) -> Tagged {
  claim never panics

  tags = loading.next_table(store, tag_of)
  Tagged { store, tags }
}

// Whatever the bytes, no handle finds something in two loaded stores, or in one of them and a store
// that the loaded registry makes.
pub fn loaded_stores_share_no_handle(
  bytes: [u8],
  before: [Store<Text>?],
  between: [Store<Text>?],
  made_before: Size,
  handle: Handle<Text>,
) -> Bool {
  claim if succeeds { result }

  var (registry, loading) = begin(bytes)
  for step in before { load_part(edit loading, step) }

  earlier = loading.next_store(text_of)
  for step in between {
    invariant loading.belongs_to(registry) and loading.has_loaded(earlier.owner)

    load_part(edit loading, step)
  }

  later = loading.next_store(text_of)
  proof spans_are_apart(
    registry.layout,
    min(earlier.owner, later.owner),
    max(earlier.owner, later.owner),
  )
  if earlier.span().has(handle.word) and later.span().has(handle.word) { return false }

  for _ in 0..made_before {
    invariant registry.has_made(earlier.span()) and registry.has_made(later.span())

    _ = registry.new_store<Text>()
  }

  made = registry.new_store<Text>()
  not made.span().overlaps(earlier.span()) and not made.span().overlaps(later.span())
}

// Loads a table for the store if there is one, and otherwise a store.
inline fn load_part(edit loading: Loading, for_store: Store<Text>?) {
  if for_store is some(store) {
    _ = loading.next_table(store, tag_of)
  } else {
    _ = loading.next_store(text_of)
  }
}

// Whether a save takes the table. The encoder only stands for a caller's.
inline fn is_saved(edit save: Save, tagged: Tagged) -> Bool {
  save.add_table(tagged.tags, tagged.store, _ => []) catch _ { return false }
  true
}

// A table isn't saved while it owes a moved object its value, whatever has been done since the
// move, unless a set or a sweep has skipped that move.
pub fn waiting_value_stops_a_save(
  edit source: Tagged,
  edit target: Tagged,
  handles: [Handle<Text>],
  calls: [(Bool, Call)],
  edit save: Save,
) -> Bool {
  claim if succeeds { result }

  moved = source.move_objects(edit target, handles)
  for (is_for_source, call) in calls {
    invariant source.tags.backlog.older_moves <= moved.number() < source.store.moves.count
    invariant source.tags.backlog.awaits(moved.number())

    if not is_for_source {
      _ = target.call(edit source, call)
    } else if source.call(edit target, call) {
      return true
    }
  }

  not is_saved(edit save, source)
}

// Nor is a table that was made after an object had passed through its store, once it has been
// brought that object's value.
pub fn passing_value_stops_a_save(
  edit source: Tagged,
  edit middle: Store<Text>,
  edit target: Store<Text>,
  first_handles: [Handle<Text>],
  second_handles: [Handle<Text>],
  watched: Handle<Text>,
  edit save: Save,
) -> Bool {
  claim if succeeds { result }

  proof lookups_follow_rows(source.tags, source.store)
  if source.tags.get(source.store, watched) is none { return true }
  first = source.store.move_to(edit middle, first_handles)
  second = middle.move_to(edit target, second_handles)
  between = first.get(watched) else return true
  if second.get(between) is none { return true }

  var tags = SideTable<Text, Int>.new(middle)
  source.tags.move_to(edit tags, middle, first)
  prove tags.backlog.awaits(second.number()) and tags.backlog.latecomers.has(between)
  save.add_table(tags, middle, _ => []) catch _ { return true }
  false
}

// Loading refuses all but sealed bytes, and these aren't.
pub proof fn a_cut_or_an_addition_shows(whole: [u8], size: Size) {
  require size < whole.size

  claim not (is_sealed(whole) and is_sealed(whole[..size]))
}

pub proof fn a_changed_byte_shows(bytes: [u8], at: Size, byte: u8) {
  require is_sealed(bytes), at < bytes.size, byte != bytes[at]

  spec end = bytes.size - 4

  claim not is_sealed(bytes.with_item_at(at, byte))

  if at < end { crc.crc32_shows_change(0, bytes[..end], at, byte) }
}

// A store is always restored from what a save records of it, and then finds what it found.
pub fn restored_store_is_the_same(store: Store<Text>) -> Store<Text>? {
  claim result is some(restored) and are_alike(restored, store)
  claim if result is some(restored) {
    every handle: Handle<Text> {
      restored.get(handle) == store.get(handle)
        and restored.is_spent(handle) == store.is_spent(handle)
    }
  }

  Store.restore(
    store.layout,
    store.owner,
    store.slots(),
    store.retired_count(),
    store.highest_given_up,
    store.moves.count,
    copy store.objects(),
  )
}

// Whether two stores agree on all that a save records of their handles and objects.
pub spec fn are_alike(one: Store<Text>, other: Store<Text>) -> Bool {
  one.span() == other.span()
    and one.slots() == other.slots()
    and one.retired_count() == other.retired_count()
    and one.highest_given_up == other.highest_given_up
    and one.objects() == other.objects()
}

// So a restored store goes on to give out the same handles, after any inserts, removals and trims.
pub fn alike_stores_insert_alike(
  edit one: Store<Text>,
  edit other: Store<Text>,
  text: Str,
) -> Bool {
  proved require are_alike(one, other)
  claim result and are_alike(one, other)

  tried_insert(edit one, text) == tried_insert(edit other, text)
}

inline fn tried_insert(edit store: Store<Text>, text: Str) -> Handle<Text>? {
  store.insert(text) catch _ { return none }
}

pub fn alike_stores_remove_alike(
  edit one: Store<Text>,
  edit other: Store<Text>,
  handle: Handle<Text>,
) -> Bool {
  proved require are_alike(one, other)
  claim result and are_alike(one, other)

  one.remove(handle) == other.remove(handle)
}

pub fn alike_stores_trim_alike(edit one: Store<Text>, edit other: Store<Text>) -> Bool {
  proved require are_alike(one, other)
  claim result and are_alike(one, other)

  prove every slot in 0..one.slots().size { one.can_give_up(slot) == other.can_give_up(slot) }
  one.trim() == other.trim()
}
