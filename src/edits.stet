// Turns messages into translation calls, by edits to their source. `wrap_each` works out the edits,
// and `apply` makes them.
//
// A plain message keeps each insert where it is, and only the code between them is replaced. A
// split one is replaced whole (edits_splits.stet). There an insert is written once for each outcome
// that has it, and not at all if its branch is never taken.
import ./candidates { Candidate }
import ./literal
import ./message { Insert }
import ./pieces { Site }
import ./sentences { Sentence }
import ./source { Span }
import ./splits { Form, Split }
import ./syntax { ExprId, File, Program }

part edits_splits

pub data Edit { span: Span, text: Text }

// The messages are those of one file, each before any that's inside it.
pub fn wrap_each(program: Program, in_file: [Candidate], translator: Str) -> List<Edit> {
  var edits = List<Edit>(), tails = List<Edit>(), rest = in_file
  while rest.first() is some(candidate) {
    rest = rest[1..]
    site = candidate.site()
    match candidate {
      :plain(sentence) => {
        edits.append(wrap(program, sentence, translator))
        if site.tail is not none {
          end = Span { start: site.span.end, end: site.span.end }
          tails.push(Edit { span: end, text: tail_of(program, site) })
        }
      }
      :split(split) => {
        inside = rest.partition_point(next => next.site().span.start < site.span.end)
        inner = wrap_each(program, rest[..inside], translator)
        edits.push(Edit { span: site.span, text: write_split(program, split, translator, inner) })
        rest = rest[inside..]
      }
    }
  }

  // The tails come last, since a call in a sentence's last insert may be closed at the same place.
  edits + tails
}

fn tail_of(program: Program, site: Site) -> Text {
  names = site.tail else return ""
  names.of(site.whole.file.source.text)
}

// A sentence that's inside one of the inserts has edits of its own.
fn wrap(program: Program, sentence: Sentence, translator: Str) -> List<Edit> {
  // What's left standing between the edits is each insert, once and in order.
  claim result.size == sentence.message().inserts.size + 1
  claim every index, insert in sentence.message().inserts {
    result[index].span.end == insert.span.start and result[index + 1].span.start == insert.span.end
  }

  // Nothing outside the sentence is touched.
  claim result[0].span.start == sentence.site.span.start
    and result[result.size - 1].span.end == sentence.site.span.end

  // The call opens with a literal whose value is exactly the template.
  claim any spelling: Text {
    literal.stands_for(spelling, sentence.message().template)
      and result[0].text.starts_with("{translator}({spelling}")
  }

  file = program.files[sentence.site.whole.file]
  message = sentence.message()

  var edits = List<Edit>(), start = sentence.site.span.start
  spelling = literal.write(message.template, originals(program, sentence))
  var pending = "{translator}({spelling}"
  for index, insert in message.inserts {
    invariant (if index == 0 { pending } else { edits[0].text }).starts_with(
      "{translator}({spelling}"
    )

    span = Span { start, end: insert.span.start }
    edits.push(Edit {
      span,
      text: "{pending},{spacing(file, span, sentence.site.tail)}{insert.passing.prefix}",
    })

    start = insert.span.end
    pending = insert.passing.suffix
  }

  span = Span { start, end: sentence.site.span.end }
  edits.push(Edit { span, text: "{pending}{comments(file, span, sentence.site.tail)})" })
  edits
}

fn originals(program: Program, sentence: Sentence) -> Text {
  sentence.literals.map(original => original.id.span.of(original.id.file.source.text)).join("")
}

// Returns what goes between a comma and the next insert, in place of the code in `replaced`.
fn spacing(file: File, replaced: Span, tail: Span?) -> Text {
  kept = comments(file, replaced, tail)
  if kept == kept.trim_end() { "{kept} " } else { kept }
}

// Returns the comments in `replaced`, with a line break after each that needs one. Those in a
// sentence's tail stay with it.
fn comments(file: File, replaced: Span, tail: Span?) -> Text {
  var kept = ""
  first = file.comments.partition_point(comment => comment.start < replaced.start)
  for comment in file.comments[first..] {
    if comment.start >= replaced.end { break }
    if tail is some(names) and names.start <= comment.start < names.end { continue }
    spelling = comment.of(file.source.text)
    kept.add(if kept == kept.trim_end() { " {spelling}" } else { spelling })
    if spelling.starts_with("//") {
      kept.add(
        last_line_break(replaced.of(file.source.text)) else panic("code follows the comment")
      )
    }
  }

  kept
}

// Returns the last line break in some code, as it's spelled there, with the indent that follows it.
fn last_line_break(code: Str) -> Str? {
  last = try code.bytes.find_last_where(byte => byte is '\n' | '\r')
  start = if code[..last + 1].ends_with("\r\n") { last - 1 } else { last }
  code[start..code.size - code[last + 1..].trim_start().size]
}

// Insertions at one place are made in the order that they're given. Edits that overlap are a bug,
// and it panics on them.
pub fn apply(text: Str, edits: [Edit]) -> Text {
  require every change in edits { change.span.end <= text.size }
  claim result.bytes == spliced(text.bytes, in_order(edits))

  // No byte that's outside the edits is changed or lost, and nothing else is added.
  claim every at in 0..text.size {
    if is_untouched(edits, at) { result.bytes.get(at + growth_before(edits, at)) == text[at] }
  }

  claim result.size == text.size + edits.sum(growth)

  ordered = in_order(edits)
  var edited = "", done = 0
  for index, change in ordered {
    invariant done <= text.size and every earlier in ordered[..index] { earlier.span.end <= done }

    // `edited` is the text up to `done`, with the edits so far applied to it.
    invariant edited.bytes == spliced(text.bytes[..done], ordered[..index])
    invariant edited.size == done + ordered[..index].sum(growth)
    invariant every at in 0..done {
      if is_untouched(ordered[..index], at) {
        edited.bytes.get(at + growth_before(ordered[..index], at)) == text[at]
      }
    }

    edited.add(text[done..change.span.start])
    edited.add(change.text)
    done = change.span.end
  }

  edited + text[done..]
}

fn in_order(edits: [Edit]) -> List<Edit> {
  claim is_permutation(result, edits)

  edits.sorted_by(change => (change.span.start, change.span.end))
}

// The text with each edit's span replaced, starting from the last.
spec fn spliced(text: [u8], edits: [Edit]) -> [u8] {
  last = edits.last() else return text
  if last.span.end > text.size { return [] }
  spliced(text[..last.span.start], edits[..edits.size - 1])
    + last.text.bytes
    + text[last.span.end..]
}

spec fn is_untouched(edits: [Edit], at: Int) -> Bool {
  every change in edits { not change.span.start <= at < change.span.end }
}

spec fn growth(change: Edit) -> Int { change.text.size - (change.span.end - change.span.start) }

spec fn growth_before(edits: [Edit], at: Int) -> Int {
  edits.sum(change => if change.span.end <= at { growth(change) } else { 0 })
}
