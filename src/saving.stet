// Replaces the sources together. If only some were saved, the next run would read another program,
// in which a phrase may already be wrapped.
import file_changes
import io

pub data Change { path: Path, before: Str, after: Str }

// No source changes until all the new texts have been written beside them, and `when_ready` has
// run.
pub fn save_all(changes: [Change], when_ready: fn()) {
  // A source is only ever replaced whole.
  claim never uses files except [
    files.read,
    file_changes.save_by_writer,
    file_changes.Writer.add,
    file_changes.Writer.sync,
    io.sync,
    io.sync_parent,
  ]

  // An earlier run may have been stopped just before its change was safe on the disk.
  for change in changes.filter(change => change.after == change.before) {
    io.sync(change.path)
    io.sync_parent(change.path)
  }

  pending = changes.filter(change => change.after != change.before)
  if save_together(pending, when_ready) { return }

  // There are too many to keep open, so this makes sure of the room, and saves one at a time.
  check_room(pending)
  for change in pending { change.check_unedited() }
  when_ready()
  for change in pending {
    with_drafts([change], () => {})
  }
}

// Returns false if there are too many.
fn save_together(changes: [Change], when_ready: fn()) -> Bool {
  with_drafts(changes, () => {
    for change in changes { change.check_unedited() }
    when_ready()
  }) catch failure {
    match failure {
      io.Error(error) => if error.reason is :too_many { return false } else { fail error }
      TooDeep(_) => return false
    }
  }

  true
}

// Each draft takes its file's place as its call returns, and a failure drops those that are open.
// `io.stage` would need no nesting, but it would need the right to edit the sources' folders.
fn with_drafts(changes: [Change], work: fn() fails io.Error) {
  max_depth 4096

  change = changes.first() else return work()
  file_changes.save_by_writer(change.path, draft => {
    draft.add(change.after)
    draft.sync()
    with_drafts(changes[1..], work)
    change.check_unedited()
  })
}

// Another run may have made the very same change.
fn Change.check_unedited(self) {
  found = io.read(@path)
  if found != @before.bytes and found != @after.bytes { fail io.error(@path, :changed) }
}

type Dropped {}

// Writes all the new texts to one draft, and drops it.
fn check_room(changes: [Change]) {
  file_changes.save_by_writer(changes[0].path, draft => {
    for change in changes { draft.add(change.after) }
    draft.sync()
    fail Dropped {}
  }) catch Dropped(_) {}
}
