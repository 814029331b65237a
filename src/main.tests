// These tests run the real main on a simulated machine.
import system { FakeDisk }
import server/scenarios {
  CommandResult, check_all_or_nothing, check_concurrent, read_file, run_command, write_file,
}
import ./samples

const greeting = "show(\"Hello, \" + name);\n"
const wrapped_greeting = "show(tr(\"Hello, \{0}\", name));\n"
const greeting_diff = "--- a.js\t\n+++ a.js\t\n@@ -1 +1 @@\n-{greeting}+{wrapped_greeting}"

fn with_tool(scene: fn()) {
  scenarios.run(
    main,
    autostart: false,
    files: [("lists", samples.lists_text), ("a.js", greeting)],
    scene,
  )
}

test "it prints a diff, once for each file, and changes nothing" with scenarios {
  with_tool(() => {
    expect run_command("-f lists a.js ./a.js")
      == CommandResult { stdout: greeting_diff, stderr: "1 to wrap, 0 left for a person\n" }
    expect read_file("a.js") == greeting
  })
}

test "--write changes the file, and a second run doesn't" with scenarios {
  with_tool(() => {
    expect run_command("-f lists --write a.js")
      == CommandResult { stderr: "1 wrapped, 0 left for a person\n" }
    expect run_command("-f lists --write a.js")
      == CommandResult { stderr: "0 wrapped, 0 left for a person\n" }
    expect read_file("a.js") == wrapped_greeting
  })
}

test "it exits with 1 if a string is left for a person, and wraps the rest" with scenarios {
  with_tool(() => {
    write_file("b.js", "var m = 'Yes'; show(m); m == a;")
    report =
      "b.js:1:9: not wrapped: \"Yes\" is compared at b.js:1:25\n1 wrapped, 1 left for a person\n"
    expect run_command("-wf lists a.js b.js") == CommandResult { exit_code: 1, stderr: report }
    expect read_file("a.js") == wrapped_greeting
  })
}

fn refusal(message: Str) -> CommandResult {
  CommandResult { exit_code: 2, stderr: "wrap-strings: {message}\n" }
}

test "if any input is bad, nothing is written" with scenarios {
  with_tool(() => {
    write_file("b.js", "show(;")
    write_file("latin1.js", [0xe9])
    expect run_command("-wf lists a.js b.js") == refusal("b.js:1:6: expected an expression")
    expect run_command("-wf lists a.js x") == refusal("\"x\": no such file or folder")
    expect run_command("-wf lists a.js latin1.js") == refusal("\"latin1.js\": it isn't UTF-8 text")
    expect run_command("-wf b.js a.js")
      == refusal("b.js:1:1: expected display, logging, keys or translate")
    expect run_command("-wf lists").exit_code == 2
    expect read_file("a.js") == greeting
  })
}

test "a `return` whose value is on the next line is refused" with scenarios {
  with_tool(() => {
    write_file("b.js", "var m = 'Kept ';\nif (c) return\nm = 'Deleted ';\nshow(m + n);\n")
    expect run_command("-f lists b.js") == refusal("b.js:3:1: expected `;`")
  })
}

test "whatever fails, a source is the old one or the new one" with scenarios {
  with_tool(() => check_all_or_nothing("-wf lists a.js"))
}

test "a preview beside a write sees the old source or the new one" with scenarios {
  with_tool(() => check_concurrent("-wf lists a.js", "-f lists a.js"))
}

test "an edit made since the source was read isn't overwritten"
    with Fs, Disk, FileInfo, FileControl = FakeDisk.new() {
  io.save("a.js", "edited")
  expect save("a.js", "before", "after") fails io.Error { reason: :changed, .. }
  expect io.read_text("a.js") == "edited"

  // Another run may have made the very same change.
  save("a.js", "before", "edited")
}
