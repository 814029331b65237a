// The syntax tree. It tells expressions apart only by what they can do with a string.
import ./source { Source, Span }

// All the sources of one run, since they share their global variables.
pub data Program { files: List<File> = [], exprs: List<Expr> = [], blocks: List<Block> = [] }

pub type FileId = index of Program.files
pub type ExprId = index of Program.exprs
pub type BlockId = index of Program.blocks

pub data File { source: Source, comments: List<Span>, body: BlockId }

// An expression comes right after those that are inside it, in `Program.exprs`.
pub data Expr { kind: ExprKind, file: FileId, span: Span }

pub type ExprKind =
  | string(Text)
  | scalar  // a number, true, false or null
  | name(Text)
  | group(ExprId)      // in parentheses
  | sum(List<ExprId>)  // a whole chain of +
  | operation(Operator, List<ExprId>)
  | choice(condition: ExprId, if_true: ExprId, if_false: ExprId)
  | assign(Assignment, target: ExprId, value: ExprId)
  | field(ExprId, Text)
  | item(container: ExprId, key: ExprId)
  | call(callee: ExprId, arguments: List<ExprId>)
  | list(List<ExprId>)
  | record(List<Entry>)

pub type Operator =
  | either  // && and ||, which give one of their operands
  | comparison
  | has_key
  | negation
  | arithmetic

pub type Assignment = set | append | compute
pub data Entry { key: ExprId, value: ExprId }

pub data Block { statements: List<Statement> }

pub type Statement = | evaluate(ExprId)
