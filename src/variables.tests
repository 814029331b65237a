import graph
import random
import ./syntax

const x = Variable { scope: syntax.global_scope, name: "x" }

// In these tests, writes are numbered from 1, and the read is 8.
const the_read = 8
const unknown = 9

fn Tracker.seen(self, is_shared: Bool = false) -> List<Size> {
  links = @link(if is_shared { Set.of([x]) } else { Set() }, unknown, node_count: 10)
  sources_of(the_read, links).filter(node => node <= unknown)
}

fn sources_of(reader: Node, links: Links) -> List<Node> {
  sources = graph.reachable<Size>(
    [reader],
    node => links.copies.filter(link => link.1 == node).map(link => link.0),
  )
  sources.keys().filter(node => node != reader).sorted()
}

fn in_function() -> Tracker {
  var tracker = Tracker.new()
  tracker.start_function()
  tracker
}

test "a read sees the last write, or all of them if the variable is shared" {
  var tracker = in_function()
  tracker.write(x, 1)
  tracker.write(x, 2)
  tracker.read(x, the_read)
  tracker.write(x, 3)
  expect tracker.seen() == [2]
  expect tracker.seen(is_shared: true) == [1, 2, 3, unknown]
}

test "a write that may be skipped leaves the value unknown" {
  var tracker = in_function()
  before = tracker.here()
  tracker.start_after([before])
  tracker.write(x, 1)
  tracker.start_after([before, tracker.here()])
  tracker.read(x, the_read)
  expect tracker.seen() == [1, unknown]
}

test "a read in a loop sees the last round's write" {
  var tracker = in_function()
  tracker.write(x, 1)
  tracker.start_after([tracker.here()])
  tracker.read(x, the_read)
  tracker.write(x, 2)
  tracker.jump_back_to(tracker.here())
  expect tracker.seen() == [1, 2]
}

test "a handler sees every write of its attempt" {
  var tracker = in_function()
  tracker.write(x, 1)
  tracker.write(x, 2)
  attempt = tracker.start_attempt()
  tracker.write(x, 3)
  tracker.write(x, 4)
  tracker.start_handler(attempt)
  tracker.read(x, the_read)
  expect tracker.seen() == [2, 3, 4]
}

// Reports made-up code, in which each read and write of x has the next node.
fn Tracker.make_up(edit self, edit rng: random.Rng, depth: Int) {
  for _ in 0..rng.below(4) {
    before = @here()
    match rng.below(if depth > 0 { 7 } else { 3 }) {
      0 => @write(x, @reads.size + @writes.size)
      1 | 2 => @read(x, @reads.size + @writes.size)
      3 | 4 => {
        var ends = List<StretchId>()
        for _ in 0..2 {
          @start_after([before])
          @make_up(edit rng, depth - 1)
          ends.push(@here())
        }

        @start_after(ends[rng.below(2)..])  // The first branch may return.
      }
      5 => {
        @start_after([before])
        top = @here()
        var exits = List<StretchId>()
        for _ in 0..2 {
          @make_up(edit rng, depth - 1)
          exits.push(@here())
          @start_after([@here()])
        }

        @jump_back_to(top)
        @start_after(exits[..1 + rng.below(2)])
      }
      else => {
        attempt = @start_attempt()
        @make_up(edit rng, depth - 1)
        succeeded = @here()
        @start_handler(attempt)
        @make_up(edit rng, depth - 1)
        @start_after([succeeded, @here()])
      }
    }
  }
}

// The slow model, which goes back one stretch at a time.
fn Tracker.search_back(self, use: Read, no_write: Node) -> List<Node> {
  if use.write_in_stretch is some(write) { return [write] }
  var found = Set<Node>(), entered: List<StretchId> = [use.stretch], done = 0
  while done < entered.size {
    stretch = @stretches[entered[done]]
    if stretch.starts_function { found.add(no_write) }
    if stretch.interrupted_writes.get(x) is some(writes) { found.extend(writes) }
    for earlier in stretch.follows {
      if earlier.last_writes.get(x) is some(write) {
        found.add(write)
      } else {
        entered.push_unique(earlier)
      }
    }

    done += 1
  }

  found.keys().sorted()
}

test "a read sees just what a search with no shortcuts finds" {
  for seed in 0..1000 {
    var tracker = in_function(), rng = random.new(seed)
    tracker.make_up(edit rng, depth: 3)
    no_write = tracker.reads.size + tracker.writes.size
    links = tracker.link(Set(), no_write, node_count: no_write + 1)
    for use in tracker.reads {
      expect sources_of(use.node, links).filter(node => node <= no_write)
        == tracker.search_back(use, no_write)
    }
  }
}
