fn value_of(spelling: Str) -> Text {
  var input = scan.new(spelling)
  text = read(edit input)
  input.expect_end()
  text
}

test "escapes are decoded" {
  expect value_of(`"a\n\r\t\b\f\\\"\'\/"`) == "a\n\r\t\x08\x0c\\\"'/"
  expect value_of(`'\xe9 \u00e9 \ud83d\ude00 "'`) == "é é 😀 \""
}

test "a literal whose meaning is in doubt is refused" {
  expect value_of(
    each(`"\q"`, `"\0"`, `"\x4"`, `"\ud83d"`, `"a`, `"a\`, "\"a\nb\"")
  ) fails scan.ParseError { .. }
}

test "a literal keeps its quotes, and its way of writing accents" {
  expect write(`it's "é"`, `'é'`) == `'it\'s "é"'`
  expect write(`it's "é" 😀`, `"\u00e9"`) == `"it's \"\u00e9\" \ud83d\ude00"`
}

test "what's written reads back the same" (text: Text, is_bare: Bool, has_single_quotes: Bool) {
  originals = (if has_single_quotes { "'" } else { "\"" }) + (if is_bare { text } else { "" })
  expect value_of(write(text, originals)) == text
}
