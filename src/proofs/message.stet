// Why filling in a template gives the text that its parts were glued into.
part of message

spec fn doubled(text: [u8]) -> [u8] {
  last = text.last() else return []
  before = doubled(text[..text.size - 1])
  if last is '{' | '}' { before + [last] + [last] } else { before + [last] }
}

spec fn template_of(parts: [Part]) -> [u8] {
  last = parts.last() else return []
  before = parts[..parts.size - 1]
  match last {
    :text(text) => template_of(before) + doubled(text.bytes)
    :insert(_) => template_of(before) + ['{'] + decimal(inserts_of(before).size) + ['}']
  }
}

proof fn fill_one_more(before: [u8], byte: u8, values: [List<u8>]) {
  claim fill(before + [byte], values) == fill_byte(fill(before, values), byte, values)
}

proof fn fill_text(before: [u8], text: [u8], values: [List<u8>]) {
  require fill(before, values).state is :in_text
  claim fill(before + doubled(text), values)
    == Filling { text: fill(before, values).text + text, state: :in_text }

  if text.last() is some(last) {
    rest = text[..text.size - 1]
    fill_text(before, rest, values)
    fill_one_more(before + doubled(rest), last, values)
  }
}

proof fn fill_digits(before: [u8], digits: [u8], values: [List<u8>]) {
  require fill(before, values).state is :after_open
  require digits.size > 0, every digit in digits { '0' <= digit <= '9' }
  claim fill(before + digits, values)
    == Filling { text: fill(before, values).text, state: :in_number(value_of_digits(digits, 10)) }

  rest = digits[..digits.size - 1]
  if rest.size > 0 { fill_digits(before, rest, values) }
}

proof fn fill_placeholder(before: [u8], n: Int, values: [List<u8>]) {
  require fill(before, values).state is :in_text, 0 <= n < values.size
  claim fill(before + ['{'] + decimal(n) + ['}'], values)
    == Filling { text: fill(before, values).text + values[n], state: :in_text }

  fill_digits(before + ['{'], decimal(n), values)
}

proof fn template_fills_to_glued(parts: [Part], values: [List<u8>]) {
  require values.size >= inserts_of(parts).size
  claim fill(template_of(parts), values) == Filling { text: glue(parts, values), state: :in_text }

  if parts.last() is some(last) {
    before = parts[..parts.size - 1]
    template_fills_to_glued(before, values)
    match last {
      :text(text) => fill_text(template_of(before), text.bytes, values)
      :insert(_) => fill_placeholder(template_of(before), inserts_of(before).size, values)
    }
  }
}
