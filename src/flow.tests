import ./samples

// Returns the literals that reach a display function, run together.
fn shown(text: Str) -> Text {
  samples.Traced { program, graph } = samples.traced([text])
  nearest = graph.nearest(graph.displayed, along: [:copied, :glued, :contained])
  var found = ""
  for id: ExprId, expr in program.exprs {
    if expr.kind is :string(literal) and nearest[node(id)] is not none { found.add(literal) }
  }

  found
}

test "a string is followed through variables and expressions" {
  expect shown(`var a = "A", b = a + "B"; b += "C"; show(c ? b : d || ["D"]); log("x");`) == "ABCD"
  expect shown(`var m = "x"; log(m); m = "A"; show(m); m = "y"; log(m);`) == "A"
}

test "only the listed arguments of the listed functions are shown" {
  expect shown(`label("x", "A"); find("y").setText("B"); setText("z"); other("w");`) == "AB"
}

test "branches" {
  expect shown(`var m = "A"; if (c) m = "B"; else if (d) { m = "x"; return; } show(m);`) == "AB"
  expect shown(`var m = "x"; if (c) m = "A"; else m = "B"; show(m);`) == "AB"
  expect shown(`var m = "A"; c && (m = "B"); d ? m = "C" : 0; show(m);`) == "ABC"
}

test "loops" {
  expect shown(`var m = "A"; while (c) { show(m); m = "B"; if (d) continue; m = "x"; break; }`)
    == "AB"
  expect shown(`var m = "x"; do { m = "A"; if (d) break; m = "B"; } while (c); show(m);`) == "AB"
  expect shown(`var m = "x"; do { m = "y"; continue; } while (m = "A"); show(m);`) == "A"
  expect shown(`for (var m = "A"; c; m = "B") { show(m); m = "x"; }`) == "AB"
  expect shown(`var m = "x"; for (m of list) show(m);`) == ""
}

test "a switch falls through, and may match no case" {
  expect shown(
    `var m = "A"; switch (c) { case 1: m = "x"; break; case 2: m = "B"; case 3: show(m); }`
  ) == "AB"
  expect shown(`var m = "A"; switch (c) { case 1: m = "B"; } show(m);`) == "AB"
  expect shown(`var m = "x"; switch (c) { default: m = "A"; break; case 1: m = "B"; } show(m);`)
    == "AB"
}

test "a catch or a finally can be entered from anywhere in its try" {
  expect shown(`var m = "A"; try { m = "B"; f(); m = "C"; } catch (e) { show(m); }`) == "ABC"
  expect shown(`while (c) { try { break; } finally { m = "A"; } m = 0; } show(m);`) == "A"
  expect shown(`while (c) { try { continue; } finally { m = "A"; } m = 0; } show(m);`) == "A"
}

test "variables of one name are kept apart, and shared ones are followed" {
  expect shown(`function f() { var m = "x"; } function g(m) { show(m); }`) == ""
  expect shown(`var m = "A"; function f() { show(m); } function g() { m = "B"; }`) == "AB"
}

// Returns the pattern `count` times, with each one's number in place of #.
fn numbered(pattern: Str, count: Size) -> Text {
  List.filled_by(count, number => pattern.replace("#", "{number}")).join("\n")
}

fn edge_count(text: Str) -> Size { samples.traced([text]).graph.edges.size }

test "a script that sets up many buttons has a few edges for each" {
  expect edge_count(numbered(`button#.onClick = function () { show("Hi"); };`, 500)) < 500 * 20
}

const growing: List<Text> = [
  `var m# = "A";`,
  `if (c) m# = "A";`,
  `if (c) show(m#);`,
  `m# = c ? m# : d && m#;`,
  `function m#() {}`,
  `while (c) { m# += "A"; if (d) break; }`,
  `switch (c) { case 1: m# = "A"; case m#: return; }`,
  `try { m# = f(); } catch (e) { log(e); } finally { log(m#); }`,
]

test "twice the code has no more than twice the edges" {
  around = each("@", `function f() { @ }`, `while (c) { @ }`, `try { @ } finally { @ }`)
  (first, second) = (each(growing), each(growing))
  sizes = [20, 40].map(
    count => edge_count(around.replace("@", numbered(first, count) + numbered(second, count)))
  )
  expect sizes[1] <= 2 * sizes[0] + 10
}
