// Joins the glued parts of a sentence into one template with numbered placeholders.
import ./source { Span }

part proofs/message

// A part is fixed text, or an expression whose text is only known when the program runs.
pub type Part = text(Text) | insert(Insert)

// One that `is_loose` needs parentheses to be an operand of +. One that `is_late` mustn't be turned
// to text until the inserts after it have run.
pub data Insert {
  span: Span,
  passing: Passing = :as_it_is,
  is_loose: Bool = false,
  is_late: Bool = false,
}

pub table Passing | prefix: Str | suffix: Str {
  as_it_is        | ""          | ""
  as_text         | `"" + `     | ""
  as_grouped_text | `"" + (`    | ")"
}

// In the template, {0} stands for the first insert, and {{ and }} stand for braces.
pub data Message { template: Text, inserts: List<Insert> }

pub fn join(parts: [Part]) -> Message {
  // Whatever the inserts turn out to be, filling in the template gives what gluing the parts did.
  claim every values: List<List<u8>> {
    if values.size >= result.inserts.size {
      fill(result.template.bytes, values) == Filling { text: glue(parts, values), state: :in_text }
    }
  } by {
    template_fills_to_glued(parts, values)
  }

  // Each insert is passed once, in its original order.
  claim result.inserts == inserts_of(parts)

  var template = List<u8>(), inserts = List<Insert>()
  for at, part in parts {
    invariant template == template_of(parts[..at]) and inserts == inserts_of(parts[..at])

    match part {
      :text(text) => template.append(double_braces(text))
      :insert(insert) => {
        template.extend("\{{inserts.size}}")
        inserts.push(insert)
      }
    }
  }

  Message { template: template.into_text() else panic("only ASCII was added to the text"), inserts }
}

fn double_braces(text: [u8]) -> List<u8> {
  claim result == doubled(text)

  var escaped = List<u8>()
  for byte in text {
    escaped.push(byte)
    if byte is '{' | '}' { escaped.push(byte) }
  }

  escaped
}

spec fn inserts_of(parts: [Part]) -> [Insert] {
  last = parts.last() else return []
  before = inserts_of(parts[..parts.size - 1])
  if last is :insert(insert) { before + [insert] } else { before }
}

// What the original expression produces, given the text of each insert.
spec fn glue(parts: [Part], values: [List<u8>]) -> [u8] {
  last = parts.last() else return []
  before = parts[..parts.size - 1]
  match last {
    :text(text) => glue(before, values) + text.bytes
    :insert(_) => glue(before, values) + (values.get(inserts_of(before).size) else [])
  }
}

spec type FillState = in_text | after_open | after_close | in_number(Int) | malformed
spec data Filling { text: List<u8>, state: FillState }

// What the translation call does when no translation is loaded. It reads the template once, from
// left to right.
spec fn fill(template: [u8], values: [List<u8>]) -> Filling {
  last = template.last() else return Filling { text: [], state: :in_text }
  fill_byte(fill(template[..template.size - 1], values), last, values)
}

spec fn fill_byte(so_far: Filling, byte: u8, values: [List<u8>]) -> Filling {
  text = so_far.text
  match so_far.state {
    :in_text if byte == '{' => Filling { text, state: :after_open }
    :in_text if byte == '}' => Filling { text, state: :after_close }
    :in_text => Filling { text: text + [byte], state: :in_text }
    :after_open if byte == '{' => Filling { text: text + [byte], state: :in_text }
    :after_close if byte == '}' => Filling { text: text + [byte], state: :in_text }
    :after_open if '0' <= byte <= '9' => Filling { text, state: :in_number(digit_of(byte)) }
    :in_number(n) if '0' <= byte <= '9' => Filling {
      text,
      state: :in_number(n * 10 + digit_of(byte)),
    }
    :in_number(n) if byte == '}' and 0 <= n < values.size => Filling {
      text: text + values[n],
      state: :in_text,
    }
    else => Filling { text, state: :malformed }
  }
}

test "inserts are numbered from 0, and braces are doubled" {
  first = Insert { span: Span { start: 1, end: 2 } }
  second = Insert { span: Span { start: 5, end: 9 } }
  expect join([:text("é \{0} \{"), :insert(first), :text("}"), :insert(second)])
    == Message { template: `é {{0}} {{{0}}}{1}`, inserts: [first, second] }
}
