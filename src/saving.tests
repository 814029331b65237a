import system { FakeDisk }

with Fs, Disk, FileInfo, FileControl = FakeDisk.new()

fn change(path: Path, after: Str = "after") -> Change { Change { path, before: "before", after } }

test "an edit made since a source was read isn't overwritten, and no other source changes" {
  io.save("a.js", "edited")
  io.save("b.js", "before")
  changes = if each(true, false) {
    [change("a.js"), change("b.js")]
  } else {
    [change("b.js"), change("a.js")]
  }

  expect save_all(changes, () => {}) fails io.Error { reason: :changed, .. }
  expect io.read_text("a.js") == "edited" and io.read_text("b.js") == "before"
  expect Fs.files.size == 2

  // Another run may have made the very same change.
  save_all([change("a.js", after: "edited")], () => {})
}

test "nor is one that's made once the new texts are ready" {
  io.save("a.js", "before")
  expect save_all([change("a.js")], () => {
    Fs.files["a.js"] = copy "edited".bytes
  }) fails io.Error { reason: :changed, .. }

  expect io.read_text("a.js") == "edited"
}
