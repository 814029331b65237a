// The user's lists of functions, which say what each does with the strings that it's given.
import scan
import ./lexer
import ./syntax { ExprId, Program }
import ./globals

pub type Role = display | logging | keys | translate

// `positions` counts arguments from 1. If it's empty, the role is for all of them.
pub data Listing { role: Role, positions: List<Int> = [] }

pub fn Listing.covers(self, argument_index: Size) -> Bool {
  @positions.is_empty() or @positions.has(argument_index + 1)
}

pub type Functions { listed: Map<Text, Listing>, pub readonly translator: Text }

const default_translator = "tr"

// Looks up each spelling of a name such as ui.setText, and failing that *.setText.
fn Functions.find(self, spellings: [Str]) -> Listing? {
  for name in spellings {
    if @listed.get(name) is some(listing) { return listing }
  }

  (_, method) = spellings[0].cut_last('.')
  @listed.get("*.{try method}")
}

// A local function that has the translation call's name is unlisted.
pub fn Functions.of_callee(self, program: Program, callee: ExprId) -> Listing? {
  name = globals.dotted_name(program, callee)
  if name == @translator and program.is_local(name, callee.scope) { return none }
  @find(globals.spellings(program, name, callee.scope))
}

// Reads lists such as `display: alert, *.setText, setLabel(2)`.
pub fn parse(text: Str) -> Functions {
  var input = scan.new(text.trim_prefix(lexer.byte_order_mark), scan.Comments { line: "#" })
  var listed = Map<Text, Listing>(), translator: Text? = none
  while input.skip_to_token() is not none {
    role = read_role(edit input)
    loop {
      name = read_name(edit input)
      if listed.has(name) { fail input.error("`{name}` is listed twice") }
      positions = read_positions(edit input)
      if role is :translate {
        if translator is not none or name.starts_with("*") or not positions.is_empty() {
          fail input.error("`translate` takes just one plain name")
        }

        translator = name
      }

      listed[name] = Listing { role, positions }
      if not input.eat_token(",") { break }
    }
  }

  if not listed.any((_, listing) => listing.role is :display) {
    fail input.error("no display function is listed")
  }

  if translator is none {
    if listed.has(default_translator) {
      fail input.error("`{default_translator}` is in a list, so `translate` has to name another")
    }

    listed[default_translator] = Listing { role: :translate }
  }

  Functions { listed, translator: translator else default_translator }
}

fn read_role(edit input: scan.Scanner) -> Role {
  start = input.offset()
  role = Role.from_name(input.eat_chars_while(lexer.is_word_char))
    else fail input.error_at(start, "expected display, logging, keys or translate")
  input.expect_token(":")
  role
}

fn read_name(edit input: scan.Scanner) -> Text {
  _ = input.skip_to_token()
  start = input.offset()
  _ = input.eat("*.")
  loop {
    word = input.eat_chars_while(lexer.is_word_char)
    if word.is_empty() or word[0].is_digit() {
      fail input.error_at(start, "expected a function's name")
    }

    if not input.eat(".") { return input.text_since(start) }
  }
}

fn read_positions(edit input: scan.Scanner) -> List<Int> {
  var positions = List<Int>()
  if not input.eat_token("(") { return positions }
  loop {
    _ = input.skip_to_token()
    start = input.offset()
    match input.eat_chars_while(lexer.is_word_char).to_int() {
      some(position) if position >= 1 => positions.push(position)
      else => fail input.error_at(start, "expected an argument's position, counted from 1")
    }

    if input.eat_token(")") { return positions }
    input.expect_token(",")
  }
}
