// A small drawing editor. Labels point at the shapes they describe, colors are kept in a side
// table, and shapes are deleted, or cut from one page and pasted into another.
import handles { Handle, Registry, SideTable, Store }

data Shape { name: Text, points_at: Handle<Shape>? = none }

fn show(title: Str, page: Store<Shape>, colors: SideTable<Shape, Text>) {
  Console.print(title)
  for (handle, shape) in page.entries() {
    var line = "  {colors.get(page, handle) else "plain"} {shape.name}"
    if shape.points_at is some(target) {
      line.add(", pointing at {page.get(target)?.name else "something that's gone"}")
    }

    Console.print(line)
  }
}

fn main() {
  var registry = Registry()
  var draft = registry.new_store<Shape>(), draft_colors = SideTable<Shape, Text>.new(draft)
  var poster = registry.new_store<Shape>(), poster_colors = SideTable<Shape, Text>.new(poster)

  sun = draft.insert(Shape { name: "sun" })
  boat = draft.insert(Shape { name: "boat" })
  _ = draft.insert(Shape { name: "arrow", points_at: sun })
  label = draft.insert(Shape { name: "label", points_at: boat })
  draft_colors.set(draft, sun, "yellow")
  draft_colors.set(draft, boat, "red")
  show("The draft:", draft, draft_colors)

  // The moon gets the sun's slot, but neither its color nor its arrow.
  _ = draft.remove(sun)
  _ = draft.insert(Shape { name: "moon" })
  show("With a moon in place of the sun:", draft, draft_colors)

  // After a move, bring the side tables along, and then mend the references.
  moved = draft.move_to(edit poster, [boat, label])
  draft_colors.move_to(edit poster_colors, poster, moved)
  poster.edit_each((_, edit shape) => {
    shape.points_at = shape.points_at.map(target => moved.updated(target))
  })

  show("The poster, after a paste:", poster, poster_colors)
  show("What's left of the draft:", draft, draft_colors)
}
