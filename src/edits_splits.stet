// Writes out a split message. Its code is written again in the outcomes, so one edit replaces it
// all.
part of edits

// Returns the code that takes the message's place. `inner` are the edits of the messages inside it.
fn write_split(program: Program, split: Split, translator: Str, inner: [Edit]) -> Text {
  file = program.files[split.site.whole.file]
  var writer = SplitWriter { program, file, translator, inner: in_order(inner) }
  ending = if split.site.ends_with_if { ";" } else { "" }
  writer.whole(split) + tail_of(program, split.site) + ending
}

type SplitWriter {
  program: read Program,
  file: read File,
  translator: Str,
  inner: List<Edit>,  // for the messages in its inserts and conditions
  written: Set<Span> = Set(),
}

// Comments that aren't in any code that's written out go at the end.
fn SplitWriter.whole(edit self, split: Split) -> Text {
  span = split.site.span
  var text = @form(split.form, split.outcomes, is_grouped: split.is_operand), start = span.start
  for code in @written.keys().sorted_by(code => code.start) {
    text.add(comments(@file, Span { start, end: code.start }, split.site.tail))
    start = code.end
  }

  text + comments(@file, Span { start, end: span.end }, split.site.tail)
}

fn SplitWriter.form(edit self, form: Form, outcomes: [Sentence], is_grouped: Bool) -> Text {
  match form {
    :outcome(index) => @outcome(outcomes[index])
    :test(condition, if_true, if_false) => {
      tested = grouped(@code(condition.span), @is_looser_than_choice(condition))
      first = @form(if_true, outcomes, is_grouped: true)
      second = @form(if_false, outcomes, is_grouped: true)
      grouped("{tested} ? {first} : {second}", is_grouped)
    }
  }
}

// The condition of an `if` may be. `++`, `--` and `delete` aren't, and have no value of their own.
fn SplitWriter.is_looser_than_choice(self, id: ExprId) -> Bool {
  id.kind is :choice(_, _, _) or (id.kind is :assign(_, _, value) and value.kind is not :no_value)
}

fn grouped(code: Str, is_needed: Bool) -> Text {
  if is_needed { "({code})" } else { code }
}

fn SplitWriter.outcome(edit self, outcome: Sentence) -> Text {
  joined = outcome.message()
  style = originals(@program, outcome)

  // In `m = a; if (c) m += "b";`, m may well stay a number or a list.
  if outcome.parts is [:insert(only)] { return grouped(@code(only.span), only.is_loose) }
  if not outcome.has_words() { return @glued(outcome.pattern(), joined.inserts, style) }

  var call = "{@translator}({literal.write(joined.template, style)}"
  for insert in joined.inserts {
    call.add(", {insert.passing.prefix}{@code(insert.span)}{insert.passing.suffix}")
  }

  call + ")"
}

// `texts` go before, between and after the inserts. An empty one is only needed to keep the first
// two operands from being added as numbers.
fn SplitWriter.glued(edit self, texts: [Text], inserts: [Insert], style: Str) -> Text {
  var operands = List<Text>()
  for index, text in texts {
    if text != "" or (index == 0 and texts.get(1) is none | some("")) {
      operands.push(literal.write(text, style))
    }

    insert = inserts.get(index) else break
    code = grouped(@code(insert.span), insert.is_loose)
    if insert.is_late {
      operands.push("({code} + ({@glued(texts[index + 1..], inserts[index + 1..], style)}))")
      break
    }

    operands.push(code)
  }

  operands.join(" + ")
}

// Only the first copy of some code has its comments. Code with a message in it has no second copy.
fn SplitWriter.code(edit self, span: Span) -> Text {
  if not @written.add(span) { return without_comments(@file, span) }

  rest = @inner[@inner.partition_point(change => change.span.start < span.start)..]
  changes = rest[..rest.partition_point(change => change.span.end <= span.end)].map(change => Edit {
    span: Span { start: change.span.start - span.start, end: change.span.end - span.start },
    text: change.text,
  })

  apply(span.of(@file.source.text), changes)
}

fn without_comments(file: File, span: Span) -> Text {
  var pieces = List<Str>(), start = span.start
  for comment in file.comments[file.comments.partition_point(comment => comment.start < start)..] {
    if comment.start >= span.end { break }
    pieces.push(file.source.text[start..comment.start].trim())
    start = comment.end
  }

  pieces.push(file.source.text[start..span.end].trim())
  pieces.join(" ")
}
