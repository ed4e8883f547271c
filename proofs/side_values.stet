// Laws about which object a side value belongs to.

part of proved

// A store and a table that was made for it. The methods make every call that can change either, so
// the claim holds whatever a program does with them, and in whichever order.
pub type Tagged { store: Store<Text>, tags: SideTable<Text, Int> }
  claim @tags.is_in_step_with(@store)

pub fn Tagged.new(take store: Store<Text>) -> Tagged {
  tags = SideTable<Text, Int>.new(store)
  Tagged { store, tags }
}

pub fn Tagged.change_store(edit self, change: Change) { _ = apply(edit @store, change) }

pub fn Tagged.set(edit self, handle: Handle<Text>, tag: Int) { @tags.set(@store, handle, tag) }

pub fn Tagged.edit_in_place(edit self, handle: Handle<Text>, new_tag: Int) {
  if edit @tags.get(@store, handle) is some(tag) { tag = new_tag }
}

pub fn Tagged.remove(edit self, handle: Handle<Text>) { _ = @tags.remove(@store, handle) }

pub fn Tagged.sweep(edit self) { @tags.sweep(@store) }

pub fn Tagged.move_objects(edit self, edit target: Tagged, handles: [Handle<Text>]) {
  _ = @store.move_to(edit target.store, handles)
}

pub fn Tagged.move_all_objects(edit self, edit target: Tagged) {
  _ = @store.move_all_to(edit target.store)
}

pub fn Tagged.move_tags(edit self, edit target: Tagged, moved: Replacements<Text>) {
  @tags.move_to(edit target.tags, target.store, moved)
}

// A new object has no value, whatever the earlier objects in its slot had.
pub fn new_object_has_no_value(edit tagged: Tagged, text: Str) -> Handle<Text> {
  claim if succeeds { tagged.tags.get(tagged.store, result) is none }

  handle = tagged.store.insert(text)
  proof lookups_follow_rows(tagged.tags, tagged.store)
  handle
}

// An object that has moved has the value that it had before, and has none if it had none.
pub fn values_follow_their_objects(
  edit source: Tagged,
  edit target: Tagged,
  handles: [Handle<Text>],
) -> Replacements<Text> {
  claim if succeeds {
    every old_handle, new_handle in result.new_handles {
      target.tags.get(target.store, new_handle)
        == (old source).tags.get((old source).store, old_handle)
    }
  }

  proof lookups_follow_rows(source.tags, source.store)
  moved = source.store.move_to(edit target.store, handles)
  proof lookups_follow_rows(target.tags, target.store)
  source.tags.move_to(edit target.tags, target.store, moved)
  moved
}

// A value waits for its move to be followed, whichever objects and values come to its store first.
pub fn value_outlasts_later_arrivals(
  edit source: Tagged,
  edit target: Tagged,
  handles: [Handle<Text>],
  arrivals: [List<Handle<Text>>],
  watched: Handle<Text>,
) -> Handle<Text>? {
  spec value = (old source).tags.get((old source).store, watched)

  claim if succeeds and result is some(handle) and target.store.has(handle) and value is not none {
    target.tags.get(target.store, handle) == value
  }

  moved = source.store.move_to(edit target.store, handles)
  for arriving in arrivals {
    back = target.store.move_to(edit source.store, arriving)
    target.tags.move_to(edit source.tags, source.store, back)
  }

  source.tags.move_to(edit target.tags, target.store, moved)
  moved.get(watched)
}

// A value catches up with an object that has moved again before its first move was followed.
pub fn value_catches_up(
  edit source: Tagged,
  edit middle: Tagged,
  edit target: Tagged,
  first_handles: [Handle<Text>],
  second_handles: [Handle<Text>],
  watched: Handle<Text>,
) -> Handle<Text>? {
  spec value = (old source).tags.get((old source).store, watched)

  claim if succeeds and result is some(handle) and value is not none {
    target.tags.get(target.store, handle) == value
  }

  first = source.store.move_to(edit middle.store, first_handles)
  second = middle.store.move_to(edit target.store, second_handles)
  source.tags.move_to(edit middle.tags, middle.store, first)
  middle.tags.move_to(edit target.tags, target.store, second)
  second.get(try first.get(watched))
}

// Any word is safe to look up in a table, given the table's own store.
pub fn any_word_is_safe(tagged: Tagged, word: u64) -> Int? {
  claim never panics

  tagged.tags.get(tagged.store, Handle.from_word(word))
}
