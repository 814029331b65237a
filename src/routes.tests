// The ways that a program can hand an object or a function on, for tests whose answer mustn't
// depend on the way.

// Each gives B the value that A has. T stands for a name that's the route's own.
pub const all: List<Text> = [
  `B = A;`,
  `B = c ? A : A || d;`,
  `T = A; B = window.T;`,
  `this["T"] = A; B = T;`,
  `T = [A]; B = T[0];`,
  `T = []; T[n] = A; for (B of T) ;`,
  `T = {T: A}; B = T.T;`,
  `T = {T: A}; B = T[n];`,
  `function T() { return A; } B = T();`,
  `function T(p) { B = p; } T(A);`,
  `function T() { B = arguments[0]; } T(A);`,
  `function T(p) { p = A; B = arguments[0]; } T(1);`,
  `function T(p) { var all = arguments; all[0] = A; B = p; } T(1);`,
  `A.T = function () { B = this; }; A.T();`,
  `try { throw A; } catch (e) { B = e; }`,
  `function T() { this.T = A; } B = new T().T;`,
  `function T() {} T.prototype[n] = A; B = new T()[n];`,
  `function T() {} T.prototype = {T: A}; B = new T()[n];`,
  `T.push(A); B = T[0];`,
  `T.unshift(1, A); B = T.shift();`,
  `T.splice(0, 0, A); B = T.splice(0, 1)[0];`,
  `B = [A].slice().reverse().sort().pop();`,
  `B = [A].filter(T).find(T);`,
  `B = [A].concat()[0];`,
  `B = [].concat(A)[0];`,
  `B = [].concat([A])[0];`,
  `B = [[A]].flat()[0];`,
  `[A].forEach(function (p) { B = p; });`,
  `[A].some(function (p, i, all) { B = all[i]; });`,
  `[1].every(function () { B = this; }, A);`,
  `B = [1].map(function () { return A; })[0];`,
  `[1].reduce(function (p) { B = p; }, A);`,
  `B = [1, 2].reduce(function () { return A; });`,
  `function T(p) { B = p; } T.call(null, A);`,
  `function T() { return this; } B = T.call(A);`,
  `function T(p) { return p; } B = T.apply(null, [A]);`,
  `function T(p) { B = p; } (function () { T.apply(null, arguments); })(A);`,
  `function T(p) { return p; } B = T.bind(null, A)();`,
  `function T(i, p) { B = p; } T.bind(null, 1)(A);`,
]

// Each of the others gives B a function that calls A.
pub const for_functions: List<Text> =
  all + [`B = once(A);`, `B = once.call(o, A);`, `B = A.bind(o);`]

// Returns code that takes the value of `first` to `last`, by one route and then another.
pub fn chain(one: Str, other: Str) -> Text {
  "{spell(one, "first", "middle")} {spell(other, "middle", "last")}"
}

// These may hand on any other global too.
const by_computed_key: List<Text> = [
  `T = A; B = window[n];`,
  `window[n] = A; B = T;`,
  `window[n] = A; B = this[n];`,
  `T = A; window[n] = window[j]; B = T2;`,
  `T = [A]; B = window[n][0];`,
  `function T(p) { B = p; } window[n](A);`,
  `function T() { return A; } B = window[n]();`,
  `window[n] = function () { return A; }; B = T();`,
  `(function (window) { B = window[n]; })([A]);`,
]

// Returns each chain in which one or both of the routes go through `window[n]`.
pub fn through_any_global(others: [Text]) -> List<Text> {
  by_computed_key.flat_map(one => (by_computed_key + others).flat_map(other => [
    chain(one, other),
    chain(other, one),
  ]))
}

fn spell(route: Str, from: Str, to: Str) -> Text {
  route.replace("A", from).replace("B", to).replace("T", "to_{to}")
}
