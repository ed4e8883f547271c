// Laws about which object a side value belongs to.

part of proved

// A store and a table that was made for it. The methods make every call that can change either, so
// the claim holds whatever a program does with them, and in whichever order.
pub type Tagged { store: Store<Text>, tags: SideTable<Text, Int> }
  claim @tags.is_in_step_with(@store)
  // So an object that arrives can't seem to have a newer value already.
  claim every handle: Handle<Text> {
    if @tags.backlog.values.has(handle) { @store.has_issued(handle) }
  }

pub fn Tagged.new(take store: Store<Text>) -> Tagged {
  tags = SideTable<Text, Int>.new(store)
  Tagged { store, tags }
}

pub fn Tagged.change_store(edit self, change: Change) { _ = apply(edit @store, change) }

pub fn Tagged.set(edit self, handle: Handle<Text>, tag: Int) { @tags.set(@store, handle, tag) }

pub fn Tagged.edit_in_place(edit self, handle: Handle<Text>, new_tag: Int) {
  edit_through_get(edit @tags, @store, handle, new_tag)
}

pub fn Tagged.remove(edit self, handle: Handle<Text>) { _ = @tags.remove(@store, handle) }

pub fn Tagged.sweep(edit self) { @tags.sweep(@store) }

pub fn Tagged.move_objects(
  edit self,
  edit target: Tagged,
  handles: [Handle<Text>],
) -> Replacements<Text> {
  claim if succeeds { target.store.has_received(result) }
  claim every moved: Replacements<Text> {
    if (old self).store.has_received(moved) { @store.has_received(moved) }
  }

  claim if succeeds {
    every _, handle in result.new_handles { target.tags.held_for(handle) is none }
  }

  @store.move_to(edit target.store, handles)
}

pub fn Tagged.move_all_objects(edit self, edit target: Tagged) {
  _ = @store.move_all_to(edit target.store)
}

pub fn Tagged.move_tags(edit self, edit target: Tagged, moved: Replacements<Text>) {
  require moved.number() < @store.moves.count

  // Whichever move it's given, no value leaves for an object that has never been in the target.
  claim if not target.store.has_received(moved) {
    identical(self, old self) and identical(target, old target)
  }

  @tags.move_to(edit target.tags, target.store, moved)
}

// A new object has no value, whatever the earlier objects in its slot had.
pub fn new_object_has_no_value(edit tagged: Tagged, text: Str) -> Handle<Text> {
  claim if succeeds { tagged.tags.get(tagged.store, result) is none }

  handle = tagged.store.insert(text)
  proof lookups_follow_rows(tagged.tags, tagged.store)
  handle
}

pub fn trim_keeps_every_value(edit store: Store<Text>, table: SideTable<Text, Int>) {
  require table.is_for(store)
  claim every handle: Handle<Text> { table.get(store, handle) == table.get(old store, handle) }

  _ = store.trim()
}

// An object that has moved has the value that it had before, and has none if it had none.
pub fn values_follow_their_objects(
  edit source: Tagged,
  edit target: Tagged,
  handles: [Handle<Text>],
) -> Replacements<Text> {
  claim never fails FollowedTooLate
  claim never fails UnknownMove
  claim if succeeds {
    every old_handle, new_handle in result.new_handles {
      target.tags.get(target.store, new_handle)
        == (old source).tags.get((old source).store, old_handle)
    }
  }

  proof lookups_follow_rows(source.tags, source.store)
  moved = source.store.move_to(edit target.store, handles)
  proof lookups_follow_rows(target.tags, target.store)
  source.tags.move_to(edit target.tags, target.store, moved)
  moved
}

// Following a move replaces no value that the target has, even one that's waiting there to follow
// another move.
pub fn no_value_is_replaced(
  edit source: SideTable<Text, Int>,
  edit target: SideTable<Text, Int>,
  store: Store<Text>,
  moved: Replacements<Text>,
) {
  require target.is_for(store)
  claim every handle: Handle<Text> {
    (old target).get(store, handle) is none
      or target.get(store, handle) == (old target).get(store, handle)
  }

  claim if target.is_behind(store) {
    every handle: Handle<Text> {
      store.has(handle)
        or (old target).held_for(handle) is none
        or target.held_for(handle) == (old target).held_for(handle)
    }
  }

  source.move_to(edit target, store, moved)
}

// A value waits for its move to be followed, whichever objects and values come to its store first.
pub fn value_outlasts_later_arrivals(
  edit source: Tagged,
  edit target: Tagged,
  handles: [Handle<Text>],
  arrivals: [List<Handle<Text>>],
  watched: Handle<Text>,
) -> Handle<Text>? {
  spec value = (old source).tags.get((old source).store, watched)

  claim never fails FollowedTooLate
  claim never fails UnknownMove
  claim if succeeds and result is some(handle) and target.store.has(handle) and value is not none {
    target.tags.get(target.store, handle) == value
  }

  proof lookups_follow_rows(source.tags, source.store)
  moved = source.move_objects(edit target, handles)
  for arriving in arrivals {
    invariant moved.number() < source.store.moves.count
      and source.tags.backlog.awaits(moved.number())
    invariant source.tags.backlog.refused_moves <= moved.number()
    invariant if moved.get(watched) is not none and value is not none {
      source.store.is_spent(watched) and source.tags.waiting_for(watched, moved.number()) == value
    }

    invariant target.store.has_received(moved)
    invariant if moved.get(watched) is some(handle) { target.tags.kept_for(handle) is none }

    back = target.move_objects(edit source, arriving)

    // The move has only just been made, so it can't be refused.
    prove target.tags.backlog.refused_moves <= back.number()
    prove if moved.get(watched) is not none and value is not none { not back.leads_to(watched) }

    target.move_tags(edit source, back)
  }

  proof lookups_follow_rows(target.tags, target.store)
  source.move_tags(edit target, moved)
  moved.get(watched)
}

// A value catches up with an object that has moved again before its first move was followed.
pub fn value_catches_up(
  edit source: Tagged,
  edit middle: Tagged,
  edit target: Tagged,
  first_handles: [Handle<Text>],
  second_handles: [Handle<Text>],
  watched: Handle<Text>,
) -> Handle<Text>? {
  spec value = (old source).tags.get((old source).store, watched)

  claim never fails FollowedTooLate
  claim never fails UnknownMove
  claim if succeeds and result is some(handle) and value is not none {
    target.tags.get(target.store, handle) == value
  }

  proof lookups_follow_rows(source.tags, source.store)
  first = source.move_objects(edit middle, first_handles)
  second = middle.move_objects(edit target, second_handles)
  proof lookups_follow_rows(target.tags, target.store)
  prove source.tags.backlog.refused_moves <= first.number()
    and middle.tags.backlog.refused_moves <= second.number()
  prove middle.tags.backlog.awaits(second.number())
  prove if first.get(watched) is some(between) and second.get(between) is some(handle) {
    not middle.store.has(between)
      and target.store.has(handle)
      and target.tags.get(target.store, handle) is none
  }

  prove if value is not none { source.tags.waiting_for(watched, first.number()) == value }
  source.move_tags(edit middle, first)
  prove if first.get(watched) is some(handle)
      and not middle.store.has(handle)
      and value is not none {
    middle.tags.waiting_for(handle, second.number()) == value
  }

  middle.move_tags(edit target, second)
  second.get(try first.get(watched))
}

// What a program can do with a store and its table. `send` moves objects to another store, and says
// whether their values follow.
pub type Call =
  | change_store(Change)
  | set(Handle<Text>, Int)
  | edit_in_place(Handle<Text>, Int)
  | remove(Handle<Text>)
  | sweep
  | send(List<Handle<Text>>, Bool)

// Returns true after a sweep or a successful set.
fn Tagged.call(edit self, edit other: Tagged, call: Call) -> Bool {
  claim @owes_all_of(old self) and other.owes_all_of(old other)
  claim @store.follows((old self).store) and other.store.follows((old other).store)
  claim @tags.backlog.older_moves == old @tags.backlog.older_moves
    and other.tags.backlog.older_moves == old other.tags.backlog.older_moves
  claim every move in 0..old @store.moves.count {
    if succeeds and not result and (old self).tags.backlog.awaits(move) {
      @tags.backlog.awaits(move)
    }
  }

  claim every move: Size {
    other.tags.backlog.awaits(move) == (old other).tags.backlog.awaits(move)
  }

  claim succeeds and other.tags.backlog.refused_moves == old other.tags.backlog.refused_moves
  claim if succeeds {
    @tags.backlog.refused_moves
      == if result { @store.moves.count } else { old @tags.backlog.refused_moves }
  }

  match call {
    :change_store(change) => @change_store(change)
    :set(handle, tag) => {
      @set(handle, tag) catch _ { return false }
      return true
    }
    :edit_in_place(handle, tag) => @edit_in_place(handle, tag)
    :remove(handle) => @remove(handle)
    :sweep => {
      @sweep()
      return true
    }
    :send(handles, is_followed) => {
      moved = @move_objects(edit other, handles) catch _ { return false }
      if is_followed { @move_tags(edit other, moved) }
    }
  }

  false
}

// Whether the handle's object has left, and following the move would either hand over this value or
// be refused.
spec fn Tagged.owes(self, handle: Handle<Text>, move: Size, value: Int) -> Bool {
  @store.is_spent(handle)
    and move < @store.moves.count
    and (move < @tags.backlog.refused_moves
      or (@tags.backlog.awaits(move) and @tags.waiting_for(handle, move) == value))
}

spec fn Tagged.owes_all_of(self, earlier: Tagged) -> Bool {
  every handle: Handle<Text> {
    every move: Size {
      every value: Int {
        if earlier.owes(handle, move, value) { @owes(handle, move, value) }
      }
    }
  }
}

// A table refuses to follow a move that its stores made just if it has had a sweep or a successful
// set since.
pub fn only_a_late_table_refuses(
  edit source: Tagged,
  edit target: Tagged,
  handles: [Handle<Text>],
  is_followed_twice: Bool,
  calls: [(Bool, Call)],
) -> Bool {
  claim result

  moved = source.move_objects(edit target, handles) catch _ { return true }

  // The move has only just been made, so it can't be refused yet.
  prove source.tags.backlog.refused_moves <= moved.number()
  if is_followed_twice {
    source.move_tags(edit target, moved) catch _ { return false }
  }

  var is_too_late = false
  for (is_for_source, call) in calls {
    invariant moved.number() < source.store.moves.count and target.store.has_received(moved)
    invariant is_too_late == (moved.number() < source.tags.backlog.refused_moves)

    if not is_for_source {
      _ = target.call(edit source, call) catch _ { return false }
    } else if (source.call(edit target, call) catch _ { return false }) {
      is_too_late = true
    }
  }

  source.move_tags(edit target, moved) catch _ { return is_too_late }
  not is_too_late
}

// Unless its table refuses, a moved object gets its value or keeps a newer one, whatever was done
// before the table followed.
pub fn value_arrives_unless_refused(
  edit source: Tagged,
  edit target: Tagged,
  handles: [Handle<Text>],
  calls: [(Bool, Call)],
  watched: Handle<Text>,
) -> Bool {
  claim if succeeds { result }

  proof lookups_follow_rows(source.tags, source.store)
  value: Int = source.tags.get(source.store, watched) else return true
  moved = source.move_objects(edit target, handles)
  handle = moved.get(watched) else return true
  for (is_for_source, call) in calls {
    invariant source.owes(watched, moved.number(), value)

    _ = if is_for_source { source.call(edit target, call) } else { target.call(edit source, call) }
  }

  latest = target.tags.get(target.store, handle) else value
  spec waiting = source.tags.waiting_for(watched, moved.number())
  prove moved.number() < source.tags.backlog.refused_moves or waiting == value
  source.move_tags(edit target, moved)
  prove waiting == value
  not target.store.has(handle) or target.tags.get(target.store, handle) == latest
}

// A value that's set between an object's two moves is the one that it ends with.
pub fn newer_value_moves_on(
  edit source: Tagged,
  edit middle: Tagged,
  edit target: Tagged,
  first_handles: [Handle<Text>],
  second_handles: [Handle<Text>],
  watched: Handle<Text>,
  newer: Int,
) -> Handle<Text>? {
  claim never fails FollowedTooLate
  claim never fails UnknownMove
  claim if succeeds and result is some(handle) { target.tags.get(target.store, handle) == newer }

  first = source.move_objects(edit middle, first_handles)
  between = try first.get(watched)
  middle.set(between, newer)
  second = middle.move_objects(edit target, second_handles)
  proof lookups_follow_rows(target.tags, target.store)
  prove source.tags.backlog.refused_moves <= first.number()
  prove middle.tags.backlog.awaits(second.number()) and middle.tags.kept_for(between) == newer
  prove if second.get(between) is some(handle) {
    not middle.store.has(between)
      and target.store.has(handle)
      and target.tags.get(target.store, handle) is none
  }

  source.move_tags(edit middle, first)
  prove if second.get(between) is not none {
    middle.tags.waiting_for(between, second.number()) == newer
  }

  middle.move_tags(edit target, second)
  second.get(between)
}

// Any word is safe to look up in a table, given the table's own store.
pub fn any_word_is_safe(tagged: Tagged, word: u64) -> Int? {
  claim never panics

  tagged.tags.get(tagged.store, Handle.from_word(word))
}
