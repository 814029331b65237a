// Parses a source by recursive descent. It refuses syntax that it doesn't know, since code that was
// skipped could hide a comparison.
import scan
import ./lexer { Token }
import ./source { Source, Span }
import ./syntax {
  Assignment, Block, BlockId, Branch, Case, Function, Handler, Loop, Scope, ScopeId, Entry, Expr,
  ExprId, ExprKind, File, FileId, Operator, Program, Statement,
}

part parser_expressions, parser_statements

type Parser {
  program: Program,
  text: Str,
  tokens: List<Token>,
  at: Size = 0,
  scope: ScopeId = syntax.global_scope,
  roots: List<Root> = [],
}

// An expression that isn't inside another yet.
type Root { start: Size, height: Int }

// Later passes recurse, and a chain such as a.b().c() makes a tall tree with no recursion here.
const max_height = 4000

// Returns the program with one more file in it.
pub fn add_file(take program: Program, source: Source) -> Program {
  var tokens = lexer.tokens(source.text)
  comments = tokens.filter(token => token.kind is :comment).map(token => token.span)
  tokens.retain(token => token.kind is not :comment)

  var parser = Parser { program, text: source.text, tokens }
  body = parser.statements() catch TooDeep(_) { fail parser.error("this is nested too deeply") }
  if parser.token().kind is not :end { fail parser.error("expected a statement") }

  parser.program.files.push(File { source, comments, body })
  take parser.program
}

fn Parser.token(self) -> read Token { @tokens[@at] }
fn Parser.spelling(self) -> Str { @token().span.of(@text) }
fn Parser.offset(self) -> Size { @token().span.start }
fn Parser.end_of_last(self) -> Size { @tokens[@at - 1].span.end }

// Whether there's a line break before the token, even one that's inside a comment.
fn Parser.starts_line(self) -> Bool {
  @text[@end_of_last()..@offset()].chars.any(char => char is '\n' | '\r' | '\u{2028}' | '\u{2029}')
}

fn Parser.eat(edit self, spelling: Str) -> Bool {
  if @spelling() != spelling { return false }
  @at += 1
  true
}

fn Parser.need(edit self, spelling: Str) {
  if not @eat(spelling) { fail @error("expected `{spelling}`") }
}

fn Parser.word(edit self) -> Text {
  if @token().kind is not :word { fail @error("expected a name") }
  @at += 1
  @tokens[@at - 1].span.of(@text)
}

fn Parser.error(self, message: Str) -> scan.ParseError {
  scan.new(@text).error_at(@offset(), message)
}

// Adds an expression that runs from `start` to the last token that was read.
fn Parser.add(edit self, start: Size, take kind: ExprKind) -> ExprId {
  span = Span { start, end: @end_of_last() }
  var height = 1
  while @roots.last() is some(inner) and inner.start >= start {
    height = max(height, inner.height + 1)
    _ = @roots.pop()
  }

  if height > max_height { fail TooDeep {} }
  @roots.push(Root { start, height })
  @program.exprs.push(Expr { kind, file: FileId(@program.files.size), scope: @scope, span })
  ExprId(@program.exprs.size - 1)
}

fn Parser.add_block(edit self, take statements: List<Statement>) -> BlockId {
  @program.blocks.push(Block { statements, end: @program.exprs.size })
  BlockId(@program.blocks.size - 1)
}
