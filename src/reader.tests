// Reads a source for the tests' interpreter. It's written from JavaScript's grammar and shares no
// code with the command, so that a mistake in the command's parser changes only one side of a test.
// Bad syntax panics.

pub type Expr =
  | text(Text)
  | number(Int)
  | name(Text)
  | prefix(Text, Expr)
  | infix(Text, Expr, Expr)
  | choice(Expr, Expr, Expr)
  | assign(operator: Text, target: Expr, value: Expr)  // `+=` has the operator +, and `=` has none
  | increment(Expr)
  | member(Expr, key: Expr)
  | call(Expr, List<Expr>)
  | list(List<Expr>)
  | record(List<(Text, Expr)>)
  | function(Frozen<Function>)

pub data Function { parameters: List<Text>, vars: List<Text>, body: List<Statement> }

pub type Statement =
  | run(Expr)
  | let(Text, Expr)
  | define(Text, Frozen<Function>)
  | block(List<Statement>)
  | branch(Expr, Statement, Statement)
  | repeat(skips_first_test: Bool, condition: Expr, step: Expr, Statement)
  | for_of(Text, Expr, Statement)
  | switch(Expr, List<(Expr?, List<Statement>)>)
  | attempt(Statement, on_error: List<(Text, Statement)>, cleanup: Statement)
  | jump(keyword: Text, Expr)

// Loosest first.
const levels: List<List<Text>> = [
  ["||"],
  ["&&"],
  ["|"],
  ["^"],
  ["&"],
  ["==", "!=", "===", "!=="],
  ["<", "<=", ">", ">=", "in"],
  ["<<", ">>"],
  ["+", "-"],
  ["*", "/", "%"],
]

const long_symbols: List<Text> = [
  "||", "&&", "==", "!=", "===", "!==", "<=", ">=", "<<", ">>", "++", "+=", "-=",
]

pub fn read_source(text: Str) -> List<Statement> {
  var reader = Reader { tokens: split(text) + [""] }
  reader.statements_until([""])
}

// Returns the name of each variable, function and parameter that's declared, in order.
pub fn declared_names(text: Str) -> List<Text> {
  var reader = Reader { tokens: split(text) + [""] }
  _ = reader.statements_until([""])
  take reader.declared
}

pub fn split(text: Str) -> List<Text> {
  var tokens = List<Text>(), rest = text.trim_start(), end_of_last = 0
  while not rest.is_empty() {
    size = token_size(rest)
    if not rest.starts_with("//") and not rest.starts_with("/*") {
      start = text.size - rest.size
      if tokens.last() is some(last) and implies_semicolon(last, text[end_of_last..start], rest) {
        tokens.push(";")
      }

      tokens.push(rest[..size])
      end_of_last = start + size
    }

    rest = rest[size..].trim_start()
  }

  tokens
}

// JavaScript allows no line break after these words, even in a comment, and so puts a `;` there.
fn implies_semicolon(word: Str, gap: Str, rest: Str) -> Bool {
  word is "return" | "break" | "continue"
    and gap.chars.any(char => Int(char) is 0xa | 0xd | 0x2028 | 0x2029)
    and not rest.starts_with(";")
}

fn token_size(rest: Str) -> Int {
  if rest.starts_with("//") { return rest.find_or_end('\n') }
  if rest.starts_with("/*") { return 4 + (rest[2..].find_bytes("*/") else panic("no */")) }
  var size = 1
  if rest[0] is '"' | '\'' {
    while rest[size] != rest[0] {
      size += if rest[size] == '\\' { 2 } else { 1 }
    }

    return size + 1
  }

  is_word = is_word_byte(rest[0])
  while size < rest.size
      and if is_word { is_word_byte(rest[size]) } else { is_long_symbol(rest.bytes[..size + 1]) } {
    size += 1
  }

  size
}

fn is_word_byte(byte: u8) -> Bool { byte.is_letter() or byte.is_digit() }
fn is_long_symbol(bytes: [u8]) -> Bool { long_symbols.any(symbol => symbol.bytes == bytes) }

// Returns the text that a string literal stands for.
pub fn unquote(spelling: Str) -> Text {
  var text = "", rest = spelling[1..spelling.size - 1], high_half = 0
  while rest.find('\\') is some(at) {
    text.add(rest[..at])
    letter = rest[at + 1]
    end = at + match letter {
      'x' => 4
      'u' => 6
      else => 2
    }

    code = match letter {
      'x' | 'u' => rest[at + 2..end].parse_digits(16) else panic("not hexadecimal")
      'b' => 8
      't' => 9
      'n' => 10
      'f' => 12
      'r' => 13
      else => Int(letter)
    }

    rest = rest[end..]
    if code is 0xd800..=0xdbff {
      high_half = code
    } else {
      is_low_half = code is 0xdc00..=0xdfff
      point = if is_low_half { 0x10000 + (high_half - 0xd800) * 1024 + code - 0xdc00 } else { code }
      text.push_char(Char.of(u32(point)) else panic("not a character"))
    }
  }

  text + rest
}

// `vars` are the names that belong to the function that's being read.
type Reader { tokens: List<Text>, at: Size = 0, vars: List<Text> = [], declared: List<Text> = [] }

fn Reader.next(edit self) -> Text {
  @at += 1
  @tokens[@at - 1]
}

fn Reader.eat(edit self, token: Str) -> Bool {
  if @tokens[@at] != token { return false }
  @at += 1
  true
}

fn Reader.need(edit self, token: Str) {
  if not @eat(token) { panic("expected {token} before {@tokens[@at..]}") }
}

fn Reader.statements_until(edit self, ends: [Str]) -> List<Statement> {
  var found = List<Statement>()
  while not ends.has(@tokens[@at]) { found.push(@statement()) }
  found
}

fn Reader.block(edit self) -> List<Statement> {
  @need("\{")
  statements = @statements_until(["}"])
  @need("}")
  statements
}

fn Reader.statement(edit self) -> Statement {
  if @tokens[@at] == "\{" { return :block(@block()) }
  keyword = @next()
  match keyword {
    "function" => :define(@var_name(), @function())
    "let" => :let(@declared_name(), @initial_value())
    "var" => :block(@var_assignments())
    "if" =>
      :branch(@condition(), @statement(), if @eat("else") { @statement() } else { :block([]) })
    "while" => :repeat(false, @condition(), :number(0), @statement())
    "do" => {
      body = @statement()
      @need("while")
      condition = @condition()
      @need(";")
      :repeat(true, condition, :number(0), body)
    }
    "for" => @for_loop()
    "switch" => :switch(@condition(), @cases())
    "try" => @attempt()
    "break" | "continue" | "return" | "throw" => :jump(keyword, @expression_before(";"))
    else => {
      @at -= 1
      :run(@expression_before(";"))
    }
  }
}

fn Reader.declared_name(edit self) -> Text {
  @declared.push(@tokens[@at])
  @next()
}

fn Reader.var_name(edit self) -> Text {
  @vars.push(@tokens[@at])
  @declared_name()
}

fn Reader.var_assignments(edit self) -> List<Statement> {
  var found = List<Statement>()
  loop {
    name = @var_name()
    if @eat("=") { found.push(:run(:assign("", :name(name), @expression()))) }
    if @eat(";") { return found }
    @need(",")
  }
}

fn Reader.initial_value(edit self) -> Expr {
  @need("=")
  @expression_before(";")
}

fn Reader.condition(edit self) -> Expr {
  @need("(")
  @expression_before(")")
}

fn Reader.for_loop(edit self) -> Statement {
  @need("(")
  if @tokens[@at + 1] == "of" {
    name = @next()
    @need("of")
    return :for_of(name, @expression_before(")"), @statement())
  }

  start = @statement()
  :block([start, :repeat(false, @expression_before(";"), @expression_before(")"), @statement())])
}

fn Reader.cases(edit self) -> List<(Expr?, List<Statement>)> {
  @need("\{")
  var cases = List<(Expr?, List<Statement>)>()
  while not @eat("}") {
    label: Expr? = if @next() == "case" { @expression() } else { none }
    @need(":")
    cases.push((label, @statements_until(["case", "default", "}"])))
  }

  cases
}

fn Reader.attempt(edit self) -> Statement {
  body = @statement()
  var on_error = List<(Text, Statement)>()
  if @eat("catch") { on_error.push((@parameters()[0], @statement())) }
  :attempt(body, on_error, if @eat("finally") { @statement() } else { :block([]) })
}

fn Reader.parameters(edit self) -> List<Text> {
  @need("(")
  var names = List<Text>()
  while not @eat(")") {
    if not names.is_empty() { @need(",") }
    names.push(@declared_name())
  }

  names
}

fn Reader.function(edit self) -> Frozen<Function> {
  outer_vars = replace(edit @vars, [])
  parameters = @parameters()
  body = @block()
  Frozen.of(Function { parameters, body, vars: replace(edit @vars, outer_vars) })
}

// An expression that's left out is read as 1.
fn Reader.expression_before(edit self, end: Str) -> Expr {
  if @eat(end) { return :number(1) }
  found = @expression()
  @need(end)
  found
}

fn Reader.expression(edit self) -> Expr {
  left = @infix(0)
  if @eat("?") { return :choice(left, @expression_before(":"), @expression()) }
  if @tokens[@at] is not "=" | "+=" | "-=" { return left }
  operator = @next()
  :assign(operator.trim_suffix("="), left, @expression())
}

fn Reader.infix(edit self, level: Size) -> Expr {
  if level == levels.size { return @prefix() }
  var left = @infix(level + 1)
  while levels[level].has(@tokens[@at]) { left = :infix(@next(), left, @infix(level + 1)) }
  left
}

fn Reader.prefix(edit self) -> Expr {
  if @tokens[@at] is "!" | "-" | "+" | "typeof" { return :prefix(@next(), @prefix()) }
  var left = @primary()
  while @tokens[@at] is "." | "[" | "(" | "++" {
    left = match @next() {
      "." => :member(left, :text(@next()))
      "[" => :member(left, @expression_before("]"))
      "(" => :call(left, @expressions_before(")"))
      else => :increment(left)
    }
  }

  left
}

fn Reader.expressions_before(edit self, end: Str) -> List<Expr> {
  var found = List<Expr>()
  while not @eat(end) {
    if not found.is_empty() { @need(",") }
    found.push(@expression())
  }

  found
}

fn Reader.primary(edit self) -> Expr {
  token = @next()
  match token {
    "(" => @expression_before(")")
    "[" => :list(@expressions_before("]"))
    "\{" => :record(@entries())
    "function" => :function(@function())
    _ if token[0] is '"' | '\'' => :text(unquote(token))
    _ if token[0].is_letter() => :name(token)
    else => :number(token.to_int() else panic("expected an expression, and found {token}"))
  }
}

fn Reader.entries(edit self) -> List<(Text, Expr)> {
  var found = List<(Text, Expr)>()
  while not @eat("}") {
    if not found.is_empty() { @need(",") }
    key = @next()
    @need(":")
    found.push((key, @expression()))
  }

  found
}

fn read_expression(text: Str) -> Expr {
  var reader = Reader { tokens: split(text) + [""] }
  reader.expression_before("")
}

test "operators bind as they do in JavaScript" {
  (plain, grouped) = each(
    ("a + b - c + d", "((a + b) - c) + d"),
    ("a + -b * c << d", "(a + ((-b) * c)) << d"),
    ("a || b && c | d ^ e & f == g < h", "a || (b && (c | (d ^ (e & (f == (g < h))))))"),
    ("a = b ? c : d += e /* 1 */ + // 2\n f", "a = (b ? c : (d += (e + f)))"),
    ("typeof a.b(c)[d]++ + e", "(typeof ((((a.b)(c))[d])++)) + e"),
  )
  expect read_expression(plain) == read_expression(grouped)
  expect read_expression("a - b - c") != read_expression("a - (b - c)")
}

test "escapes are decoded" {
  expect read_expression(`'\b\t\n\f\r\\n\'\"\/\xe9é\u20AC\ud83d\ude00'`)
    == :text("\x08\x09\x0a\x0c\x0d\\n'\"/éé€😀")
}

test "a var belongs to the function that it's in" {
  expect read_expression(`function (a) { { var b = 1; let c = 1; } function d() { var e = 1; } }`)
      is :function(function)
    and function.vars == ["b", "d"]
}

test "each kind of declaration is listed" {
  expect declared_names(`var a, b = 1, c; function d(e) { let f = g; } try { } catch (h) { }`)
    == ["a", "b", "c", "d", "e", "f", "h"]
}
