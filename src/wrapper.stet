// The whole job, from sources to rewritten sources and a report. It uses no ports.
import scan
import ./edits { Edit }
import ./flow
import ./functions { Functions }
import ./literal
import ./parser
import ./plan { Obstacle }
import ./sentences { Sentence }
import ./source { Source }
import ./syntax { ExprId, FileId, Program }

// `texts` has the new text of each source, and `report` has a line for each string that's left.
pub data Outcome { texts: List<Text>, report: List<Text>, wrapped: Size, left: Size }

pub data BadSyntax { name: Text, error: scan.ParseError }

pub fn wrap_all(sources: [Source], functions: Functions) -> Outcome {
  var program = Program {}
  for source in sources {
    program = parser.add_file(program, source) catch error {
      fail BadSyntax { name: source.name, error }
    }
  }

  decided = plan.make(program, functions, flow.trace_values(program, functions))
  var changes = List.filled(sources.size, List<Edit>())
  for sentence in decided.to_wrap {
    file = program.exprs[sentence.whole].file
    changes[Int(file)].append(edits.wrap(program, sentence, functions.translator))
  }

  lines = sources.map(source => scan.LineIndex.new(source.text))
  reporter = Reporter { program, lines, translator: functions.translator }
  Outcome {
    texts: List.filled_by(sources.size, index => edits.apply(sources[index].text, changes[index])),
    report: decided.left.map(((sentence, obstacle)) => reporter.describe(sentence, obstacle)),
    wrapped: decided.to_wrap.size,
    left: decided.left.size,
  }
}

type Reporter { program: read Program, lines: [scan.LineIndex], translator: Str }

fn Reporter.describe(self, sentence: Sentence, obstacle: Obstacle) -> Text {
  place = @place(sentence.whole.file, sentence.span.start)
  template = sentence.message().template
  text = literal.write(template, originals: "\"{template}\"")
  match obstacle {
    :held(hold) => {
      subject = if hold.is_by_text { "shares its text with a string that's" } else { "is" }
      "{place}: not wrapped: {text} {subject} {hold.use.kind.description} at {@place_of(hold.use.value)}"
    }
    :translator_hidden =>
      "{place}: not wrapped: {text} is where `{@translator}` means something else"
  }
}

fn Reporter.place_of(self, id: ExprId) -> Text { @place(id.file, id.span.start) }

fn Reporter.place(self, file: FileId, offset: Size) -> Text {
  position = @lines[Int(file)].position(offset)
  "{file.source.name}:{position.line}:{position.column}"
}
