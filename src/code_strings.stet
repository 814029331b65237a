// Finds the names in literals that are run as code, as in `setTimeout("go(m)", 9)`.
import ./lexer
import ./syntax { ExprId, Program }
import ./globals

// Whether calling the expression calls `eval`.
pub fn is_eval(program: Program, callee: ExprId) -> Bool {
  id = program.without_parentheses(callee)
  if program.member(id) is some((function, "call" | "apply")) { return is_eval(program, function) }
  globals.spelled_name(program, id) == "eval"
}

// Returns the function's name, if it's a timer or `Function`. As for `eval`, this goes by spelling.
pub fn runner(program: Program, callee: ExprId) -> Str? {
  name = try globals.spelled_name(program, program.without_parentheses(callee))
  if name is "setTimeout" | "setInterval" | "Function" { name } else { none }
}

// Returns each whole word in the code that the expression runs, which has none unless it's a call.
pub fn words(program: Program, call: ExprId) -> Set<Text> {
  :call(callee, arguments) = call.kind else return Set()
  name = runner(program, callee) else return Set()
  var found = Set<Text>()
  for code in if name == "Function" { arguments[..] } else { arguments.first_items(1) } {
    texts = literals(program, code)

    // A word may also run on from one literal into the next.
    for text in texts + [texts.join("")] { found.extend(lexer.words(text)) }
  }

  found
}

// Returns the literals that may be all or part of a value, with a space for anything else.
fn literals(program: Program, id: ExprId) -> List<Text> {
  match id.kind {
    :string(text) => [text]
    :group(inner) => literals(program, inner)
    :sum(operands) => operands.flat_map(operand => literals(program, operand))
    :choice(_, first, second) | :operation(:either, [first, second]) =>
      literals(program, first) + [" "] + literals(program, second)
    else => [" "]
  }
}
