// The ways that a program can hand an object or a function on, for tests whose answer mustn't
// depend on the way.

// Each gives B the value that A has. T stands for a name that's the route's own.
pub const all: List<Text> = [
  `B = A;`,
  `B = c ? A : A || d;`,
  `T = [A]; B = T[0];`,
  `T = []; T[n] = A; for (B of T) ;`,
  `T = {T: A}; B = T.T;`,
  `T = {T: A}; B = T[n];`,
  `function T() { return A; } B = T();`,
  `function T(p) { B = p; } T(A);`,
  `function T() { B = arguments[0]; } T(A);`,
  `A.T = function () { B = this; }; A.T();`,
]

// Returns code that takes the value of `first` to `last`, by one route and then another.
pub fn chain(one: Str, other: Str) -> Text {
  "{spell(one, "first", "middle")} {spell(other, "middle", "last")}"
}

fn spell(route: Str, from: Str, to: Str) -> Text {
  route.replace("A", from).replace("B", to).replace("T", "to_{to}")
}
