import random

fn fits(pattern: Pattern, text: Text) -> Bool { find_fitting([pattern], [text]) == [some(0)] }

test "a gap takes any text, even none" {
  expect fits(["", " files"], each("0 files", " files", "é files files"))
  expect fits(["Copied ", "", " of ", ""], "Copied  of ")
}

test "the pieces have to reach both ends, in order, and can't overlap" {
  expect not fits(["", " files"], each("0 files.", "files", ""))
  expect not fits(["Save ", ""], "Don't Save it")
  expect not fits(["", "a", "b", ""], "ba")
  expect not fits(["aba", "aba"], "ababa")
}

// The slow model, which tries every length for each gap.
fn fits_by_model(pieces: [Text], text: Str) -> Bool {
  rest = text.strip_prefix(pieces[0]) else return false
  if pieces.size == 1 { return rest.is_empty() }
  for gap in 0..=rest.size {
    if fits_by_model(pieces[1..], rest[gap..]) { return true }
  }

  false
}

fn some_text(edit rng: random.Rng, max_parts: Size) -> Text {
  parts: List<Text> = ["a", "b", "ab", "\x00", "aaaaaab"]
  List.filled_by(rng.below(max_parts + 1), _ => parts[rng.below(parts.size)]).join("")
}

test "it finds a text just if the plain model does" {
  for seed in 0..2000 {
    var rng = random.new(seed), patterns = List<Pattern>()
    texts = List.filled_by(rng.below(12), _ => some_text(edit rng, 6))
    for _ in 0..20 {
      patterns.push(List.filled_by(1 + rng.below(4), _ => some_text(edit rng, 3)))
    }

    for at, found in find_fitting(patterns, texts) {
      match found {
        some(index) => expect fits_by_model(patterns[at], texts[index])
        none => expect not texts.any(text => fits_by_model(patterns[at], text))
      }
    }
  }
}
