// Runs a game's world: two stores whose objects refer to each other, with side tables, turnover and
// moves. Its arguments are the numbers of objects and frames, 1,000,000 and 200 if they're left
// out. It prints a checksum of every answer, and logs how long each part took.
import handles { Handle, Registry, Replacements, SideTable, Store }
import random

data Body { position: Int, velocity: Int, health: Int, target: Handle<Body> }

// Every body has a score, and one in a hundred has a bounty.
type Zone { bodies: Store<Body>, scores: SideTable<Body, Int>, bounties: SideTable<Body, Int> }

fn Zone.new(edit registry: Registry) -> Zone {
  bodies = registry.new_store<Body>()
  scores = SideTable<Body, Int>.new(bodies)
  bounties = SideTable<Body, Int>.new(bodies)
  Zone { bodies, scores, bounties }
}

fn Zone.spawn(edit self, edit rng: random.Rng) {
  // A zone's first body has no other to aim at, so it gets a word that finds nothing.
  target = rng.choice(@bodies.handles()) else Handle<Body>.from_word(u64.max_value())
  body = Body { position: 0, velocity: rng.below(16), health: 1000, target }
  handle = @bodies.insert(body)
  @scores.set(@bodies, handle, rng.below(1000))
  if rng.below(100) == 0 { @bounties.set(@bodies, handle, rng.below(1000)) }
}

fn Zone.advance(edit self) {
  @bodies.edit_each((_, edit body) => { body.position += body.velocity })
}

fn Zone.look_at_targets(self) -> Int {
  var sum = 0
  for body in @bodies.objects() {
    if @bodies.get(body.target) is some(target) { sum += target.position }
    if @scores.get(@bodies, body.target) is some(score) { sum += score }
  }

  sum
}

fn Zone.total_bounty(self) -> Int {
  var sum = 0
  @bounties.each(@bodies, (_, bounty) => { sum += bounty })
  sum
}

fn Zone.turn_over(edit self, edit rng: random.Rng) {
  count = @bodies.size() / 100
  for _ in 0..count {
    if rng.choice(@bodies.handles()) is some(handle) { _ = @bodies.remove(handle) }
  }

  for _ in 0..count { @spawn(edit rng) }
}

fn Zone.send(edit self, edit other: Zone, leaving: [Handle<Body>]) -> Replacements<Body> {
  moved = @bodies.move_to(edit other.bodies, leaving)
  @scores.move_to(edit other.scores, other.bodies, moved)
  @bounties.move_to(edit other.bounties, other.bodies, moved)
  moved
}

fn Zone.retarget(edit self, moved: Replacements<Body>) {
  @bodies.edit_each((_, edit body) => { body.target = moved.updated(body.target) })
}

type Part = fill | change | look_up | walk | turn_over | draw | move | retarget

// Charges the time since the last lap to one part.
type Stopwatch { last_lap: MonotonicTime, totals: List<Duration> }

fn Stopwatch.lap(edit self, part: Part) {
  now = Clock.monotonic()
  @totals[Int(part)] += now - @last_lap
  @last_lap = now
}

fn migrate(
  edit from: Zone,
  edit to: Zone,
  count: Size,
  edit rng: random.Rng,
  edit watch: Stopwatch,
) {
  leaving = rng.sample(from.bodies.handles(), count)
  watch.lap(:draw)
  moved = from.send(edit to, leaving)
  watch.lap(:move)
  from.retarget(moved)
  to.retarget(moved)
  watch.lap(:retarget)
}

fn mix(checksum: u64, answer: Int) -> u64 { (checksum ^ u64.wrap(answer)) *% 0x100_0000_01b3 }

fn run(objects: Size, frames: Size, edit watch: Stopwatch) -> u64 {
  var registry = Registry(), rng = random.new(1), checksum: u64 = 0
  var east = Zone(edit registry), west = Zone(edit registry)
  for _ in 0..objects / 2 {
    east.spawn(edit rng)
    west.spawn(edit rng)
  }

  watch.lap(:fill)
  for frame in 1..=frames {
    east.advance()
    west.advance()
    watch.lap(:change)
    checksum = mix(mix(checksum, east.look_at_targets()), west.look_at_targets())
    watch.lap(:look_up)
    checksum = mix(mix(checksum, east.total_bounty()), west.total_bounty())
    watch.lap(:walk)
    east.turn_over(edit rng)
    west.turn_over(edit rng)
    watch.lap(:turn_over)
    if frame % 20 == 10 {
      migrate(edit east, edit west, objects / 20, edit rng, edit watch)
    }

    if frame % 20 == 0 {
      migrate(edit west, edit east, objects / 20, edit rng, edit watch)
    }
  }

  checksum
}

data Usage {}

Usage is Shown {
  fn text(self) -> Text {
    "expected a number of objects and a number of frames, or neither"
  }
}

fn sizes_asked_for() -> (Size, Size) {
  arguments = Env.args()
  if arguments.is_empty() { return (1_000_000, 200) }
  [objects, frames] = arguments.map(word => Size.of(word.to_int() else -1) else fail Usage {})
    else fail Usage {}
  (objects, frames)
}

fn main() {
  (objects, frames) = sizes_asked_for()
  var watch = Stopwatch { last_lap: Clock.monotonic(), totals: Part.all.map(_ => 0s) }
  Console.print(run(objects, frames, edit watch).hex(16))
  for part in Part.all { Log.line("{part.name}: {watch.totals[Int(part)].ms()} ms") }
}
