// Words what a person has to handle, or may want to look at.
import scan
import ./flow { Flow, UseKind }
import ./literal
import ./notes { EarlyRead, Note }
import ./plan { Plan, Reason }
import ./sentences { Sentence }
import ./syntax { ExprId, FileId, Program }

// `left` has a line for each string that isn't wrapped, and `notes` are about the others.
pub data Report { left: List<Text>, notes: List<Text> }

pub fn write(program: Program, graph: Flow, decided: Plan, translator: Str) -> Report {
  lines = program.files.map(file => scan.LineIndex.new(file.source.text))
  writer = Writer { program, lines, translator }
  found = notes.find(program, graph, decided)
  Report {
    left: decided.left.flat_map(((candidate, reason)) => {
      candidate.to_translate().map(sentence => writer.explain(sentence, reason))
    }),
    notes: found.on_messages.map(note => writer.note(note))
      + found.early_reads.map(early => writer.early_read(early)),
  }
}

type Writer { program: read Program, lines: [scan.LineIndex], translator: Str }

fn Writer.explain(self, sentence: Sentence, reason: Reason) -> Text {
  remark = match reason {
    :held(hold) => "{hold.tie.subject} {describe(hold.use.kind)} at {@place_of(hold.use.value)}"
    :blocked(:translator_hidden) => "is where `{@translator}` means something else"
    :blocked(:run_by_translator) => "is in code that `{@translator}` may run"
    :blocked(:before_translator) => "may run before `{@translator}` is loaded"
  }

  @line(sentence, "not wrapped", remark)
}

fn describe(kind: UseKind) -> Text {
  match kind {
    :compared => "compared"
    :key => "used as a key"
    :evaluated(runner) => "within reach of the `{runner.spelling}`"
    :inspected => "indexed or inspected"
    :computed => "used in arithmetic"
    :deleted => "deleted"
    :returned => "returned or thrown"
    :stored => "stored in a field or an item"
    :passed => "passed as an unlisted argument"
    :translated => "looked up for translation"
  }
}

fn Writer.note(self, note: Note) -> Text {
  remark: Text = match note.remark {
    :not_split(refusal) => "is not split, since {refusal.reason}"
    :has_copy(origin, may_be_unused) => {
      clause = if may_be_unused { ", which may now be unused" } else { "" }
      "has a copy of the text at {@place_of(origin)}{clause}"
    }
    :only_a_piece(glued_at) =>
      "is wrapped, but is only a piece of the text at {@place_of(glued_at)}"
  }

  @line(note.sentence, "note", remark)
}

fn Writer.early_read(self, early: EarlyRead) -> Text {
  remark = "the phrase at {@place_of(early.phrase)} is not copied, since it may not be set yet"
  "{@place_of(early.read_at)}: note: {remark}"
}

fn Writer.line(self, sentence: Sentence, label: Str, remark: Str) -> Text {
  template = sentence.message().template
  quoted = literal.write(template, originals: "\"{template}\"")
  "{@place(sentence.site.whole.file, sentence.site.span.start)}: {label}: {quoted} {remark}"
}

fn Writer.place_of(self, id: ExprId) -> Text { @place(id.file, id.span.start) }

fn Writer.place(self, file: FileId, offset: Size) -> Text {
  position = @lines[Int(file)].position(offset)
  "{file.source.name}:{position.line}:{position.column}"
}
