// Reads and writes string literals.
import scan

table Escape      | letter: Char | meaning: Char {
  newline         | 'n'          | '\n'
  carriage_return | 'r'          | '\r'
  tab             | 't'          | '\t'
  backspace       | 'b'          | '\x08'
  form_feed       | 'f'          | '\x0c'
  backslash       | '\\'         | '\\'
  double_quote    | '"'          | '"'
  single_quote    | '\''         | '\''
  slash           | '/'          | '/'
}

// Reads the literal whose opening quote comes next, and returns the text that it stands for.
pub fn read(edit input: scan.Scanner) -> Text {
  start = input.offset()
  quote = input.next()
  var text = ""
  while input.next() is some(char) and char is not '\n' | '\r' {
    if char == quote { return text }
    text.push_char(if char == '\\' { read_escape(edit input) } else { char })
  }

  fail input.error_at(start, "this string isn't closed on its line")
}

// Languages disagree about what other escapes mean, and a guess could change the text.
fn read_escape(edit input: scan.Scanner) -> Char {
  backslash = input.offset() - 1
  (char, size) =
    decode_escape(input.text[backslash..]) else fail input.error_at(backslash, "unknown escape")
  for _ in 1..size { _ = input.next() }
  char
}

// Returns the character that the escape at the start of `text` stands for, and the escape's size.
fn decode_escape(text: [u8]) -> (Char, Size)? {
  match try text.get(1) {
    'u' => scan.unicode_escape(text)
    'x' => (Char(u8(try (try text.slice(2, 4)).parse_digits(16))), 4)
    else => ((try Escape.all.first_where(escape => escape.letter == Char(text[1]))).meaning, 2)
  }
}

// Writes a literal for `text` in the style of `originals`, the literals that it replaces. It keeps
// the first one's quotes, and a character outside ASCII stays escaped unless they had it bare.
pub fn write(text: Str, originals: Str) -> Text {
  quote: Char = if originals.starts_with("'") { '\'' } else { '"' }
  bare = Set.of(originals.char_list().filter(char => Int(char) > 127))
  var spelling = "{quote}"
  for char in text.chars {
    if (char is ' '..='~' and char != quote and char != '\\') or bare.has(char) {
      spelling.push_char(char)
    } else {
      spelling.add(encode_escape(char))
    }
  }

  spelling.push_char(quote)
  spelling
}

fn encode_escape(char: Char) -> Text {
  if Escape.all.first_where(escape => escape.meaning == char) is some(named) {
    return "\\{named.letter}"
  }

  if Int(char) < 0x10000 { return "\\u{Int(char).hex(4)}" }
  offset = Int(char) - 0x10000
  "\\u{(0xd800 + offset / 0x400).hex(4)}\\u{(0xdc00 + offset % 0x400).hex(4)}"
}
