import graph
import ./syntax

const x = Variable { scope: syntax.global_scope, name: "x" }

// In these tests, writes are numbered from 1, and the read is 8.
const the_read = 8
const unknown = 9

fn Tracker.seen(self, is_shared: Bool = false) -> List<Size> {
  links = @link(if is_shared { Set.of([x]) } else { Set() }, unknown, node_count: 10)
  sources = graph.reachable<Size>(
    [the_read],
    node => links.copies.filter(link => link.1 == node).map(link => link.0),
  )
  sources.keys().filter(node => node < the_read or node == unknown).sorted()
}

fn in_function() -> Tracker {
  var tracker = Tracker.new()
  tracker.start_function()
  tracker
}

test "a read sees the last write, or all of them if the variable is shared" {
  var tracker = in_function()
  tracker.write(x, 1)
  tracker.write(x, 2)
  tracker.read(x, the_read)
  tracker.write(x, 3)
  expect tracker.seen() == [2]
  expect tracker.seen(is_shared: true) == [1, 2, 3, unknown]
}

test "a write that may be skipped leaves the value unknown" {
  var tracker = in_function()
  before = tracker.here()
  tracker.start_after([before])
  tracker.write(x, 1)
  tracker.start_after([before, tracker.here()])
  tracker.read(x, the_read)
  expect tracker.seen() == [1, unknown]
}

test "a read in a loop sees the last round's write" {
  var tracker = in_function()
  tracker.write(x, 1)
  tracker.start_after([tracker.here()])
  tracker.read(x, the_read)
  tracker.write(x, 2)
  tracker.jump_back_to(tracker.here())
  expect tracker.seen() == [1, 2]
}

test "a handler sees every write of its attempt" {
  var tracker = in_function()
  tracker.write(x, 1)
  tracker.write(x, 2)
  attempt = tracker.start_attempt()
  tracker.write(x, 3)
  tracker.write(x, 4)
  tracker.start_handler(attempt)
  tracker.read(x, the_read)
  expect tracker.seen() == [2, 3, 4]
}
