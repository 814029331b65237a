// Finds the calls that run a string as code, as in `eval(s)` or `setTimeout("go(m)", 9)`.
import ./lexer
import ./syntax { ExprId, Program }
import ./globals

pub table Runner | spelling: Str {
  eval           | "eval"
  set_timeout    | "setTimeout"
  set_interval   | "setInterval"
  function       | "Function"
}

// What the code may compare, assign or call.
pub type Reach = all_in_scope | globals(Set<Text>)

pub data Code { runner: Runner, reach: Reach }

// Returns none unless the expression is a call that runs code which can reach something.
pub fn run_by(program: Program, call: ExprId) -> Code? {
  :call(callee, arguments) = call.kind else return none
  runner = try runner_of(program, callee)
  names = match runner {
    :eval => return Code { runner, reach: :all_in_scope }
    :set_timeout | :set_interval => words(program, arguments.first_items(1))
    :function => words(program, arguments)
  }

  if names.is_empty() { none } else { Code { runner, reach: :globals(names) } }
}

// This goes by spelling. Only `eval` counts through `call` and `apply`.
pub fn runner_of(program: Program, callee: ExprId) -> Runner? {
  id = program.without_parentheses(callee)
  if program.member(id) is some((function, "call" | "apply")) {
    return if runner_of(program, function) is some(:eval) { :eval } else { none }
  }

  name = try globals.spelled_name(program, id)
  Runner.all.first_where(runner => runner.spelling == name)
}

// Returns each whole word in the literals of some arguments.
fn words(program: Program, arguments: [ExprId]) -> Set<Text> {
  var found = Set<Text>()
  for argument in arguments {
    texts = literals(program, argument)

    // A word may also run on from one literal into the next.
    for text in texts + [texts.join("")] { found.extend(lexer.words(text)) }
  }

  found
}

// Returns the literals that may be all or part of a value, with a space for anything else.
fn literals(program: Program, id: ExprId) -> List<Text> {
  match id.kind {
    :string(text) => [text]
    :group(inner) => literals(program, inner)
    :sum(operands) => operands.flat_map(operand => literals(program, operand))
    :choice(_, first, second) | :operation(:either, [first, second]) =>
      literals(program, first) + [" "] + literals(program, second)
    else => [" "]
  }
}
