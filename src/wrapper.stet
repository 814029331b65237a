// The whole job, from sources to rewritten sources and a report. It uses no ports.
import scan
import ./candidates
import ./edits { Edit }
import ./flow
import ./functions { Functions }
import ./parser
import ./plan
import ./report { Report }
import ./source { Source }
import ./syntax { Program }

// `texts` has the new text of each source.
pub data Outcome { texts: List<Text>, wrapped: Size, report: Report }

pub data BadSyntax { name: Text, error: scan.ParseError }

pub fn wrap_all(sources: [Source], functions: Functions) -> Outcome {
  var program = Program {}
  for source in sources {
    program = parser.add_file(program, source) catch error {
      fail BadSyntax { name: source.name, error }
    }
  }

  graph = flow.trace_values(program, functions)
  decided = plan.make(program, graph, functions.translator)
  var changes = List.filled(sources.size, List<Edit>())
  for in_file in decided.to_wrap.chunks_by(next => program.exprs[next.site().whole].file) {
    file = program.exprs[in_file[0].site().whole].file
    changes[Int(file)] = edits.wrap_each(program, in_file, functions.translator)
  }

  Outcome {
    texts: List.filled_by(sources.size, index => edits.apply(sources[index].text, changes[index])),
    wrapped: candidates.to_translate(decided.to_wrap).size,
    report: report.write(program, graph, decided, functions.translator),
  }
}
