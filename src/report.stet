// Words what a person has to handle, or may want to look at.
import scan
import ./flow { Flow, UseKind, node }
import ./literal
import ./plan { Plan, Reason }
import ./sentences { Sentence }
import ./syntax { ExprId, FileId, Program }
import ./splits

// `left` has a line for each string that isn't wrapped, and `notes` are about the others.
pub data Report { left: List<Text>, notes: List<Text> }

pub fn write(program: Program, graph: Flow, decided: Plan, translator: Str) -> Report {
  lines = program.files.map(file => scan.LineIndex.new(file.source.text))
  writer = Writer { program, lines, translator }
  Report {
    left: decided.left.flat_map(((candidate, reason)) => {
      candidate.to_translate().map(sentence => writer.explain(sentence, reason))
    }),
    notes: writer.notes(graph, decided),
  }
}

type Writer { program: read Program, lines: [scan.LineIndex], translator: Str }

fn Writer.explain(self, sentence: Sentence, reason: Reason) -> Text {
  remark = match reason {
    :held(hold) => "{hold.tie.subject} {describe(hold.use.kind)} at {@place_of(hold.use.value)}"
    :blocked(:translator_hidden) => "is where `{@translator}` means something else"
    :blocked(:run_by_translator) => "is in code that `{@translator}` may run"
    :blocked(:before_translator) => "may run before `{@translator}` is loaded"
  }

  @line(sentence, "not wrapped", remark)
}

fn describe(kind: UseKind) -> Text {
  match kind {
    :compared => "compared"
    :key => "used as a key"
    :evaluated(runner) => "within reach of the `{runner.spelling}`"
    :inspected => "indexed or inspected"
    :computed => "used in arithmetic"
    :deleted => "deleted"
    :returned => "returned or thrown"
    :stored => "stored in a field or an item"
    :passed => "passed as an unlisted argument"
    :translated => "looked up for translation"
  }
}

type Subject { sentence: read Sentence, refusal: splits.Refusal? }

fn Writer.notes(self, graph: Flow, decided: Plan) -> List<Text> {
  shown = graph.shown_without(Set())
  pieces = graph.edges.filter(edge => edge.kind is :glued and shown[edge.to]).map(edge => edge.from)

  // A message that gets a copy of a fragment no longer reads its variable.
  replaced = Set.of(decided.to_wrap.flat_map(candidate => candidate.replaced_reads()).map(node))
  glued_at = graph.without(replaced).nearest(pieces, along: [:copied])
  still_shown = Set.of(
    decided.to_wrap.map(candidate => candidate.site().whole)
      + decided.left.map(((candidate, _)) => candidate.site().whole)
  )

  var subjects = List<Subject>()
  for unsplit in decided.unsplit {
    subjects.push(Subject { sentence: unsplit.outline, refusal: unsplit.refusal })
  }

  for candidate in decided.to_wrap {
    for sentence in candidate.sentences() { subjects.push(Subject { sentence, refusal: none }) }
  }

  subjects.sort_by(subject => subject.sentence.site.order(@program))

  var notes = List<Text>()
  for subject in subjects {
    sentence = subject.sentence
    if subject.refusal is some(refusal) {
      notes.push(@line(sentence, "note", "is not split, since {refusal.reason}"))
      continue
    }

    for copied in sentence.literals.filter(original => original.read_at is not none) {
      clause = if still_shown.has(copied.id) { "" } else { ", which may now be unused" }
      remark = "has a copy of the text at {@place_of(copied.id)}{clause}"
      notes.push(@line(sentence, "note", remark))
    }

    is_whole_line = sentence.parts.last() is some(:text(text)) and text.ends_with("\n")
    if glued_at[node(sentence.site.whole)] is some(piece)
        and sentence.has_words()
        and not is_whole_line {
      remark = "is wrapped, but is only a piece of the text at {@place_of(ExprId(pieces[piece]))}"
      notes.push(@line(sentence, "note", remark))
    }
  }

  notes + @uncopied(graph, shown, decided)
}

// Says why a phrase that's glued into a shown text is still there.
fn Writer.uncopied(self, graph: Flow, shown: [Bool], decided: Plan) -> List<Text> {
  graph.edges.filter_map(edge => {
    if edge.kind is not :glued or not shown[edge.to] { return none }
    if @program.exprs[edge.to].kind is :call(_, _) { return none }  // It's already wrapped.
    read_at = ExprId(edge.from)
    origin = @place_of(try decided.too_early.get(read_at))
    some(
      "{@place_of(read_at)}: note: the phrase at {origin} is not copied, since it may not be set yet"
    )
  })
}

fn Writer.line(self, sentence: Sentence, label: Str, remark: Str) -> Text {
  template = sentence.message().template
  quoted = literal.write(template, originals: "\"{template}\"")
  "{@place(sentence.site.whole.file, sentence.site.span.start)}: {label}: {quoted} {remark}"
}

fn Writer.place_of(self, id: ExprId) -> Text { @place(id.file, id.span.start) }

fn Writer.place(self, file: FileId, offset: Size) -> Text {
  position = @lines[Int(file)].position(offset)
  "{file.source.name}:{position.line}:{position.column}"
}
