// What the searches for messages know about a program. It's worked out once, and never changes.
import ./copying { Copies }
import ./flow { Flow }
import ./runs { Step }
import ./syntax { ExprId, Program }
import ./values { Values }

pub data Analysis {
  program: read Program,
  graph: read Flow,
  values: Values,
  runs: List<List<Step>>,
}

pub fn Analysis.new(program: Program, graph: Flow, phrase_copies: Copies = Map()) -> Analysis {
  from program, graph

  Analysis {
    program,
    graph,
    values: values.infer(program, graph, phrase_copies),
    runs: runs.find(program, graph),
  }
}

pub fn Analysis.may_change_objects(self, id: ExprId) -> Bool {
  @program.may_change_objects(id, @graph.shared)
}
