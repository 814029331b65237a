// Reads and writes string literals.
import scan

table Escape      | letter: Char | meaning: Char {
  newline         | 'n'          | '\n'
  carriage_return | 'r'          | '\r'
  tab             | 't'          | '\t'
  backspace       | 'b'          | '\x08'
  form_feed       | 'f'          | '\x0c'
  backslash       | '\\'         | '\\'
  double_quote    | '"'          | '"'
  single_quote    | '\''         | '\''
  slash           | '/'          | '/'
}

// Reads the literal whose opening quote comes next, and returns the text that it stands for.
pub fn read(edit input: scan.Scanner) -> Text {
  start = input.offset()
  quote = input.next()
  var text = ""
  while input.next() is some(char) and char is not '\n' | '\r' {
    if char == quote { return text }
    text.push_char(if char == '\\' { read_escape(edit input) } else { char })
  }

  fail input.error_at(start, "this string isn't closed on its line")
}

// Languages disagree about what other escapes mean, and a guess could change the text.
fn read_escape(edit input: scan.Scanner) -> Char {
  backslash = input.offset() - 1
  (char, size) =
    decode_escape(input.text[backslash..]) else fail input.error_at(backslash, "unknown escape")
  for _ in 1..size { _ = input.next() }
  char
}

// Returns the character that the escape at the start of `text` stands for, and the escape's size.
fn decode_escape(text: [u8]) -> (Char, Size)? {
  match try text.get(1) {
    'u' => scan.unicode_escape(text)
    'x' => (Char(u8(try (try text.slice(2, 4)).parse_digits(16))), 4)
    else => ((try Escape.all.first_where(escape => escape.letter == Char(text[1]))).meaning, 2)
  }
}

// Writes a literal for `text` in the style of `originals`, the literals that it replaces. It keeps
// the first one's quotes, and a character outside ASCII stays escaped unless they had it bare.
pub fn write(text: Str, originals: Str) -> Text {
  claim stands_for(result, text)

  quote: Char = if originals.starts_with("'") { '\'' } else { '"' }
  bare = Set.of(originals.char_list().filter(char => Int(char) > 127))
  chars = text.char_list()
  var spelling: List<Char> = [quote]
  for at, char in chars {
    invariant reading(spelling) == Reading { units: utf16(chars[..at]), state: :in_text(quote) }

    if (char is ' '..='~' and char != quote and char != '\\') or bare.has(char) {
      spelling.push(char)
    } else {
      push_escape(edit spelling, char)
    }
  }

  spelling.push(quote)
  text_of(spelling)
}

fn push_escape(edit spelling: List<Char>, char: Char) {
  proved require reading(spelling).state is :in_text(_)
  claim reading(spelling) == with_units(reading(old spelling), units_of(char))

  if Escape.all.first_where(escape => escape.meaning == char) is some(named) {
    spelling.push('\\')
    spelling.push(named.letter)
  } else if Int(char) < 0x10000 {
    push_unit(edit spelling, Int(char))
  } else {
    offset = Int(char) - 0x10000
    push_unit(edit spelling, 0xd800 + offset / 0x400)
    push_unit(edit spelling, 0xdc00 + offset % 0x400)
  }
}

fn push_unit(edit spelling: List<Char>, unit: Int) {
  proved require reading(spelling).state is :in_text(_), 0 <= unit < 0x10000
  claim reading(spelling) == with_units(reading(old spelling), [unit])

  spelling.push('\\')
  spelling.push('u')
  prove reading(spelling).state is :in_unit(_, 0, 0)
  spelling.push(hex_digit(unit / 0x1000))
  prove reading(spelling).state is :in_unit(_, 1, first) and first == unit / 0x1000
  spelling.push(hex_digit(unit / 0x100 % 16))
  prove reading(spelling).state is :in_unit(_, 2, second) and second == unit / 0x100
  spelling.push(hex_digit(unit / 0x10 % 16))
  prove reading(spelling).state is :in_unit(_, 3, third) and third == unit / 0x10
  spelling.push(hex_digit(unit % 16))
}

fn hex_digit(value: Int) -> Char {
  require 0 <= value < 16
  claim hex_value(result) == value

  Char(u8(if value < 10 { '0' + value } else { 'a' + value - 10 }))
}

fn text_of(chars: [Char]) -> Text {
  claim result.char_list() == chars

  var text = ""
  for char in chars {
    proof utf8_push(text, Int(char))
    text.push_char(char)
  }

  text
}

// Whether `spelling` is one whole literal, whose value in JavaScript is `text`.
pub spec fn stands_for(spelling: Str, text: Str) -> Bool {
  reading(spelling.chars.remaining())
    == Reading { units: utf16(text.chars.remaining()), state: :closed }
}

// JavaScript's strings are lists of UTF-16 units.
spec fn utf16(chars: [Char]) -> [Int] {
  last = chars.last() else return []
  utf16(chars[..chars.size - 1]) + units_of(last)
}

spec fn units_of(char: Char) -> [Int] {
  code = Int(char)
  if code < 0x10000 { [code] } else { [0xd7c0 + code / 1024, 0xdc00 + code % 1024] }
}

spec type ReadState =
  | unopened
  | in_text(quote: Char)
  | after_backslash(quote: Char)
  | in_unit(quote: Char, digits: Int, value: Int)
  | closed
  | malformed

spec data Reading { units: List<Int>, state: ReadState }

// How JavaScript reads a literal, leaving out the escapes that we never write.
spec fn reading(chars: [Char]) -> Reading {
  last = chars.last() else return Reading { units: [], state: :unopened }
  read_char(reading(chars[..chars.size - 1]), last)
}

spec fn read_char(so_far: Reading, char: Char) -> Reading {
  units = so_far.units
  match so_far.state {
    :unopened if char is '"' | '\'' => Reading { units, state: :in_text(char) }
    :in_text(quote) if char == '\\' => Reading { units, state: :after_backslash(quote) }
    :in_text(quote) if char == quote => Reading { units, state: :closed }
    :in_text(_) if char is not '\n' | '\r' => with_units(so_far, units_of(char))
    :after_backslash(quote) if char == 'u' => Reading { units, state: :in_unit(quote, 0, 0) }
    :after_backslash(quote) if escaped_unit(char) is some(unit) => Reading {
      units: units + [unit],
      state: :in_text(quote),
    }
    :in_unit(quote, 3, value) if hex_value(char) is some(digit) => Reading {
      units: units + [value * 16 + digit],
      state: :in_text(quote),
    }
    :in_unit(quote, digits, value) if hex_value(char) is some(digit) => Reading {
      units,
      state: :in_unit(quote, digits + 1, value * 16 + digit),
    }
    else => Reading { units, state: :malformed }
  }
}

spec fn with_units(so_far: Reading, more: [Int]) -> Reading {
  Reading { units: so_far.units + more, state: so_far.state }
}

spec fn escaped_unit(letter: Char) -> Int? {
  match letter {
    'b' => 8
    't' => 9
    'n' => 10
    'f' => 12
    'r' => 13
    '"' | '\'' | '\\' | '/' => Int(letter)
    else => none
  }
}

spec fn hex_value(char: Char) -> Int? {
  match char {
    '0'..='9' => Int(char) - 48
    'a'..='f' => Int(char) - 87
    else => none
  }
}
