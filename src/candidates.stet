// The messages that could be wrapped.
import ./analysis { Analysis }
import ./copying { Copies }
import ./pieces { Literal, Site }
import ./sentences { Sentence }
import ./splits { Split }
import ./syntax { ExprId }

// A split one is wrapped in all of its outcomes, or in none.
pub type Candidate = plain(Sentence) | split(Box<Split>)

// Returns these splits, and the sentences that they leave, in the order of the sources.
pub fn find(analysis: Analysis, copies: Copies, take chosen: List<Split>) -> List<Candidate> {
  plain = sentences.find(analysis, copies, splits.absorbed_by(chosen))
  var found = List<Candidate>()
  found.reserve(chosen.size + plain.size)
  for split in take chosen { found.push(:split(Box.of(split))) }
  for sentence in take plain { found.push(:plain(sentence)) }
  found.sort_by(candidate => candidate.site().order(analysis.program))
  found
}

pub fn Candidate.site(self) -> Site {
  match self {
    :plain(sentence) => sentence.site
    :split(split) => split.site
  }
}

pub fn Candidate.sentences(self) -> List<read Sentence> {
  match self {
    :plain(sentence) => [sentence]
    :split(split) => sentences.borrow_all(split.outcomes)
  }
}

// Returns what translators would get.
pub fn Candidate.to_translate(self) -> List<read Sentence> {
  if self is :split(split) { split.to_translate() } else { @sentences() }
}

pub fn to_translate(all: [Candidate]) -> List<read Sentence> {
  var found = List<read Sentence>()
  for candidate in all { found.append(candidate.to_translate()) }
  found
}

pub fn Candidate.has_literal(self, is_wanted: fn(Literal) -> Bool) -> Bool {
  match self {
    :plain(sentence) => sentence.literals.any(is_wanted)
    :split(split) => split.has_literal(is_wanted)
  }
}

// Returns the reads of variables whose text is copied into the message.
pub fn Candidate.copied_reads(self) -> List<ExprId> {
  @sentences().flat_map(sentence => sentence.literals.filter_map(literal => literal.read_at))
}

// Returns the reads of variables that are gone once the message is wrapped.
pub fn Candidate.replaced_reads(self) -> List<ExprId> {
  if self is :split(split) { split.unread } else { @copied_reads() }
}

// Whether the literal is in the message, or in any of its outcomes.
pub spec fn Candidate.includes(self, literal: Literal) -> Bool {
  match self {
    :plain(sentence) => sentence.literals.has(literal)
    :split(split) => any outcome in split.outcomes { outcome.literals.has(literal) }
  }
}
