// Turns sentences into translation calls. Only the code between a sentence's inserts is replaced.
// So an insert is never moved, repeated or dropped, and a sentence inside one has edits of its own.
import ./literal
import ./sentences { Sentence }
import ./source { Span }
import ./syntax { File, Program }

pub data Edit { span: Span, text: Text }

pub fn wrap(program: Program, sentence: Sentence, translator: Str) -> List<Edit> {
  // What's left standing between the edits is each insert, once and in order.
  claim result.size == sentence.message().inserts.size + 1
  claim every index, insert in sentence.message().inserts {
    result[index].span.end == insert.span.start and result[index + 1].span.start == insert.span.end
  }

  // Nothing outside the sentence is touched.
  claim result[0].span.start == sentence.span.start
    and result[result.size - 1].span.end == sentence.span.end

  file = program.files[sentence.whole.file]
  message = sentence.message()
  originals = sentence.literals.map(original => original.id.span.of(file.source.text)).join("")

  var edits = List<Edit>(), start = sentence.span.start
  var pending = "{translator}({literal.write(message.template, originals)}"
  for index, insert in message.inserts {
    invariant edits.size == index
    invariant start
      == if index == 0 { sentence.span.start } else { message.inserts[index - 1].span.end }

    span = Span { start, end: insert.span.start }
    edits.push(Edit { span, text: "{pending},{spacing(file, span)}{insert.passing.prefix}" })
    start = insert.span.end
    pending = insert.passing.suffix
  }

  span = Span { start, end: sentence.span.end }
  edits.push(Edit { span, text: "{pending}{comments(file, span)})" })
  edits
}

// Returns what goes between a comma and the next insert, in place of the code in `replaced`.
fn spacing(file: File, replaced: Span) -> Text {
  kept = comments(file, replaced)
  if kept == kept.trim_end() { "{kept} " } else { kept }
}

// Returns the comments in `replaced`, with a line break after each that needs one.
fn comments(file: File, replaced: Span) -> Text {
  var kept = ""
  first = file.comments.partition_point(comment => comment.start < replaced.start)
  for comment in file.comments[first..] {
    if comment.start >= replaced.end { break }
    spelling = comment.of(file.source.text)
    kept.add(if kept == kept.trim_end() { " {spelling}" } else { spelling })
    if spelling.starts_with("//") {
      kept.add(
        last_line_break(replaced.of(file.source.text)) else panic("code follows the comment")
      )
    }
  }

  kept
}

// Returns the last line break in some code, as it's spelled there, with the indent that follows it.
fn last_line_break(code: Str) -> Str? {
  last = try code.bytes.find_last_where(byte => byte is '\n' | '\r')
  start = if code[..last + 1].ends_with("\r\n") { last - 1 } else { last }
  code[start..code.size - code[last + 1..].trim_start().size]
}

// Insertions at one place are made in the order that they're given.
pub fn apply(text: Str, edits: [Edit]) -> Text {
  var edited = "", done = 0
  for change in edits.sorted_by(change => (change.span.start, change.span.end)) {
    edited.add(text[done..change.span.start])
    edited.add(change.text)
    done = change.span.end
  }

  edited + text[done..]
}
