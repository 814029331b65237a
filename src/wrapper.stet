// The whole job, from sources to rewritten sources and a report. It uses no ports.
import scan
import ./edits { Edit }
import ./flow
import ./functions { Functions }
import ./parser
import ./plan
import ./report { Report }
import ./source { Source }
import ./syntax { Program }

// `texts` has the new text of each source.
pub data Outcome { texts: List<Text>, wrapped: Size, report: Report }

pub data BadSyntax { name: Text, error: scan.ParseError }

pub fn wrap_all(sources: [Source], functions: Functions) -> Outcome {
  var program = Program {}
  for source in sources {
    program = parser.add_file(program, source) catch error {
      fail BadSyntax { name: source.name, error }
    }
  }

  graph = flow.trace_values(program, functions)
  decided = plan.make(program, functions, graph)
  var changes = List.filled(sources.size, List<Edit>())
  for sentence in decided.to_wrap {
    file = program.exprs[sentence.whole].file
    changes[Int(file)].append(edits.wrap(program, sentence, functions.translator))
  }

  Outcome {
    texts: List.filled_by(sources.size, index => edits.apply(sources[index].text, changes[index])),
    wrapped: decided.to_wrap.size,
    report: report.write(program, graph, decided, functions.translator),
  }
}
