// Splits a source into tokens.
import scan
import unicode
import ./literal
import ./source { Span }

pub type TokenKind = word | number | string(Text) | symbol | comment | end
pub data Token { kind: TokenKind, span: Span }

pub const byte_order_mark = "\u{feff}"
const blanks = ascii_set(" \t\r\n\x0c")
const line_ends = ascii_set("\r\n")
const short_symbols = ascii_set("()[]\{}.,;:?!~+-*/%&|^<>=")

// A symbol comes before any that it starts with.
const long_symbols: List<Text> = [
  ">>>=", "===", "!==", ">>>", "<<=", ">>=", "==", "!=", "<=", ">=", "&&", "||", "++", "--", "<<",
  ">>", "+=", "-=", "*=", "/=", "%=", "&=", "|=", "^=",
]

// The last token is always :end.
pub fn tokens(text: Str) -> List<Token> {
  var input = scan.new(text), found = List<Token>()
  _ = input.eat(byte_order_mark)
  loop {
    input.skip_while(blanks)
    start = input.offset()
    kind = read_token(edit input)
    found.push(Token { kind, span: Span { start, end: input.offset() } })
    if kind is :end { return found }
  }
}

pub fn is_word_char(char: Char) -> Bool { char is '0'..='9' | '_' | '$' or unicode.is_letter(char) }

// Returns the whole words in any text, even one that isn't valid code.
pub fn words(text: Str) -> List<Text> {
  var input = scan.new(text), found = List<Text>()
  loop {
    _ = input.eat_chars_while(char => not is_word_char(char))
    word = input.eat_chars_while(is_word_char)
    if word.is_empty() { return found }
    found.push(word)
  }
}

fn read_token(edit input: scan.Scanner) -> TokenKind {
  first = input.peek() else return :end
  if first is '"' | '\'' { return :string(literal.read(edit input)) }
  if eat_comment(edit input) { return :comment }

  // A number's value never matters here, so any suffix or radix will do.
  if input.rest.trim_prefix(".").get(0) is some('0'..='9') {
    digits = input.eat_chars_while(char => char == '.' or is_word_char(char)).lower_ascii()
    has_open_exponent = digits.ends_with("e") and not digits.starts_with("0x")
    if has_open_exponent and (input.eat("+") or input.eat("-")) {
      _ = input.eat_chars_while(is_word_char)
    }

    return :number
  }

  if not input.eat_chars_while(is_word_char).is_empty() { return :word }
  if not short_symbols.has(input.rest[0]) { fail input.error("unexpected character") }
  for symbol in long_symbols {
    if input.eat(symbol) { return :symbol }
  }

  _ = input.next()
  :symbol
}

fn eat_comment(edit input: scan.Scanner) -> Bool {
  start = input.offset()
  if input.eat("//") {
    _ = input.eat_until_one_of(line_ends)
    return true
  }

  if not input.eat("/*") { return false }
  _ = input.eat_until_text("*/")
  if not input.eat("*/") { fail input.error_at(start, "this comment isn't closed") }
  true
}
