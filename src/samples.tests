// What the tests of several modules start from.
import ./functions { Functions }
import ./parser
import ./source { Source }
import ./syntax { Program }

pub const lists_text = "display: show, *.setText, label(2)\nlogging: log\nkeys: setting"

pub fn lists() -> Functions { functions.parse(lists_text) }

pub fn program(texts: [Str]) -> Program {
  var parsed = Program {}
  for index, text in texts {
    parsed = parser.add_file(parsed, Source { name: "{index}.js", text })
  }

  parsed
}
