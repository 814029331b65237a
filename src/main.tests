// These tests run the real main on a simulated machine.
import server/scenarios {
  CommandResult, check_all_or_nothing, check_concurrent, main_host, read_file, run_command,
  write_file,
}
import ./samples

const greeting = "show(\"Hello, \" + name);\n"
const wrapped_greeting = "show(tr(\"Hello, \{0}\", name));\n"
const greeting_diff = "--- a.js\t\n+++ a.js\t\n@@ -1 +1 @@\n-{greeting}+{wrapped_greeting}"

fn with_tool(scene: fn()) {
  scenarios.run(
    main,
    autostart: false,
    files: [("lists", samples.lists_text), ("a.js", greeting)],
    scene,
  )
}

test "it prints a diff, once for each file, and changes nothing" with scenarios {
  with_tool(() => {
    expect run_command("-f lists a.js ./a.js")
      == CommandResult { stdout: greeting_diff, stderr: "1 to wrap, 0 left for a person\n" }
    expect read_file("a.js") == greeting
  })
}

test "--write changes the file, and a second run doesn't" with scenarios {
  with_tool(() => {
    expect run_command("-f lists --write a.js")
      == CommandResult { stderr: "1 wrapped, 0 left for a person\n" }
    expect run_command("-f lists --write a.js")
      == CommandResult { stderr: "0 wrapped, 0 left for a person\n" }
    expect read_file("a.js") == wrapped_greeting
  })
}

test "it exits with 1 if a string is left for a person, and wraps the rest" with scenarios {
  with_tool(() => {
    write_file("b.js", "var m = 'Yes'; show(m); m == a;")
    report =
      "b.js:1:9: not wrapped: \"Yes\" is compared at b.js:1:25\n1 wrapped, 1 left for a person\n"
    expect run_command("-wf lists a.js b.js") == CommandResult { exit_code: 1, stderr: report }
    expect read_file("a.js") == wrapped_greeting
  })
}

fn refusal(message: Str) -> CommandResult {
  CommandResult { exit_code: 2, stderr: "wrap-strings: {message}\n" }
}

test "if any input is bad, nothing is written" with scenarios {
  with_tool(() => {
    write_file("b.js", "show(;")
    write_file("latin1.js", [0xe9])
    expect run_command("-wf lists a.js b.js") == refusal("b.js:1:6: expected an expression")
    expect run_command("-wf lists a.js x") == refusal("\"x\": no such file or folder")
    expect run_command("-wf lists a.js latin1.js") == refusal("\"latin1.js\": it isn't UTF-8 text")
    expect run_command("-wf b.js a.js")
      == refusal("b.js:1:1: expected display, logging, keys or translate")
    expect run_command("-wf lists").exit_code == 2
    expect read_file("a.js") == greeting
  })
}

test "a `return` whose value is on the next line is refused" with scenarios {
  with_tool(() => {
    write_file("b.js", "var m = 'Kept ';\nif (c) return\nm = 'Deleted ';\nshow(m + n);\n")
    expect run_command("-f lists b.js") == refusal("b.js:3:1: expected `;`")
  })
}

test "whatever fails, a source is the old one or the new one" with scenarios {
  with_tool(() => check_all_or_nothing("-wf lists a.js"))
}

// Two of these each show the other's phrase, so no order of saving them one at a time would do.
const entangled: List<(Text, Text)> = [
  ("a.js", `var A = "Wait "; function a(n) { show(B); show(B + "open " + n); }`),
  ("b.js", `log("There's nothing to wrap here.");`),
  ("c.js", `var B = "No "; function c(n) { show(A); show(A + "for " + n); }` + " ".repeat(50)),
  ("d.js", `show(A + B + "more");`),
]

const write_entangled = "-wf lists a.js b.js c.js d.js"

// What some runs left in the sources, and the notes that they printed.
type Written { texts: List<Text?>, notes: Set<Text> }

fn write_sources() {
  for (name, text) in entangled { write_file(name, text) }
}

fn written(runs: [CommandResult]) -> Written {
  lines = runs.flat_map(result => result.stderr.lines().map(line => copy line))
  Written {
    texts: entangled.map(((name, _)) => read_file(name)),
    notes: Set.of(lines.filter(line => line.contains("has a copy"))),
  }
}

test "however little room there is, writing again gives what one run would have" with scenarios {
  is_size_limit = each(false, true)
  with_tool(() => {
    write_sources()
    unbroken = written([run_command(write_entangled)])
    expect unbroken.notes.size == 4

    var failures = 0
    for room in 0..300 by 10 {
      write_sources()
      main_host().edit_disk(disk => {
        if is_size_limit { disk.max_file_size = room } else { disk.free_bytes = room }
      })

      first = run_command(write_entangled)
      main_host().edit_disk(disk => {
        disk.max_file_size = 1_000_000
        disk.free_bytes = 1_000_000
      })

      expect written([first, run_command(write_entangled)]) == unbroken
      if first.exit_code == 3 { failures += 1 }
    }

    expect 10 < failures < 30
  })
}

test "whichever change to the disk fails, each copy that was saved has had its note"
    with scenarios {
  with_tool(() => {
    var passing = 0
    loop {
      write_sources()
      main_host().edit_disk(disk => { disk.failing_changes = [passing] })
      result = run_command(write_entangled)
      if main_host().edit_disk(disk => replace(edit disk.failing_changes, [])).size == 1 { break }
      for (name, text) in entangled {
        expect read_file(name) == text or result.stderr.lines()
          .any(line => { line.starts_with(name) and line.contains("has a copy") })
      }

      passing += 1
    }

    expect passing > 6
  })
}

test "a preview beside a write sees the old source or the new one" with scenarios {
  with_tool(() => check_concurrent("-wf lists a.js", "-f lists a.js"))
}

test "two writes of the same sources give what one does" with scenarios {
  with_tool(() => {
    write_file("b.js", greeting)
    check_concurrent("-wf lists a.js b.js", "-wf lists b.js a.js")
  })
}
