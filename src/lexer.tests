fn spellings(text: Str) -> Text { tokens(text).map(token => "{token.span.of(text)}").join("|") }

test "the longest symbol wins" { expect spellings("a+=b+++c!==d") == "a|+=|b|++|+|c|!==|d|" }

test "the sign of an exponent belongs to its number" {
  expect spellings("1e+5+0xe+.5") == "1e+5|+|0xe|+|.5|"
}

test "a quote in a comment, and a comment in a string, are just text" {
  expect spellings("// it's\r\n\"/* a\" /* \" */ größe") == "// it's|\"/* a\"|/* \" */|größe|"
}

test "a byte-order mark is skipped" { expect spellings("\u{feff}a") == "a|" }

test "a mistake has its line and column" {
  expect tokens("a\n /* b") fails scan.ParseError { line: 2, column: 2, .. }
  expect tokens("a # b") fails scan.ParseError { line: 1, column: 3, .. }
}
