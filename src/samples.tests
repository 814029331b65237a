// What the tests of several modules start from.
import ./analysis { Analysis }
import ./flow { Flow }
import ./functions { Functions }
import ./parser
import ./sentences { Sentence }
import ./source { Source }
import ./syntax { Program }
import ./wrapper { Outcome }

pub const lists_text = "display: show, *.setText, label(2)\nlogging: log\nkeys: setting"

pub fn lists() -> Functions { functions.parse(lists_text) }

// They're named a.js, b.js and so on.
fn sources(texts: [Text]) -> List<Source> {
  List.filled_by(texts.size, index => Source {
    name: "{Char(u8(Int('a') + index))}.js",
    text: texts[index],
  })
}

pub fn program(texts: [Text]) -> Program {
  var parsed = Program {}
  for source in sources(texts) { parsed = parser.add_file(parsed, source) }
  parsed
}

// It owns what an `Analysis` borrows.
pub data Traced { program: Program, graph: Flow }

pub fn traced(texts: [Text], listed: Str = lists_text) -> Traced {
  parsed = program(texts)
  graph = flow.trace_values(parsed, functions.parse(listed))
  Traced { program: parsed, graph }
}

pub fn Traced.analysis(self) -> Analysis { Analysis(@program, @graph) }

// Returns a sentence of the text, with each insert in angle brackets.
pub fn outline(sentence: Sentence, text: Str) -> Text {
  pieces = sentence.parts.map(part => match part {
    :text(words) => words
    :insert(insert) => "<{insert.passing.prefix}{insert.span.of(text)}{insert.passing.suffix}>"
  })

  pieces.join("")
}

pub fn run_all(texts: [Text], listed: Str = lists_text) -> Outcome {
  wrapper.wrap_all(sources(texts), functions.parse(listed))
}

pub fn run(text: Str) -> Outcome { run_all([text]) }

// Returns what the first run gives, and checks that a second changes nothing.
pub fn run_twice(texts: [Text]) -> Outcome {
  outcome = run_all(texts)
  expect run_all(outcome.texts).texts == outcome.texts
  outcome
}

// Returns the new text, and checks that there's nothing to report.
pub fn rewritten(text: Str) -> Text {
  outcome = run(text)
  expect outcome.report.left == []
  outcome.texts[0]
}

// Returns what's left for a person, and checks that nothing is rewritten.
pub fn reported(text: Str) -> List<Text> {
  outcome = run(text)
  expect outcome.texts[0] == text
  outcome.report.left
}
