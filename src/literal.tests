import ./reader

fn value_of(spelling: Str) -> Text {
  var input = scan.new(spelling)
  text = read(edit input)
  input.expect_end()
  text
}

test "escapes are decoded" {
  expect value_of(`"a\n\r\t\b\f\\\"\'\/"`) == "a\n\r\t\x08\x0c\\\"'/"
  expect value_of(`'\xe9 \u00e9 \ud83d\ude00 "'`) == "é é 😀 \""
}

test "every escape means what it does to the tests' own reader" {
  var escapes = "nrtbf\\\"'/".char_list().map(letter => "\\{letter}")
  for code in 0..0x100 { escapes.push("\\x{code.hex(2).upper_ascii()}") }
  for code in 0..0x10000 {
    if code is not 0xd800..=0xdfff { escapes.push("\\u{code.hex(4)}") }
  }

  for half in 0..0x400 {
    escapes.push("\\u{(0xd800 + half).hex(4)}\\u{(0xdfff - half).hex(4)}")
  }

  for escape in escapes {
    expect value_of("'{escape}00'") == reader.unquote("'{escape}00'")
  }
}

test "a literal whose meaning is in doubt is refused" {
  expect value_of(
    each(`"\q"`, `"\0"`, `"\x4"`, `"\ud83d"`, `"a`, `"a\`, "\"a\nb\"")
  ) fails scan.ParseError { .. }
}

test "a literal keeps its quotes, and its way of writing accents" {
  expect write(`it's "é"`, `'é'`) == `'it\'s "é"'`
  expect write(`it's "é" 😀`, `"\u00e9"`) == `"it's \"\u00e9\" \ud83d\ude00"`
}

test "what's written reads back the same" (text: Text, is_bare: Bool, has_single_quotes: Bool) {
  originals = (if has_single_quotes { "'" } else { "\"" }) + (if is_bare { text } else { "" })
  expect value_of(write(text, originals)) == text
  expect reader.unquote(write(text, originals)) == text
}
