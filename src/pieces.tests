test "words are letters of any script" {
  expect has_words("é") and has_words("1 個") and not has_words(": 100% — \n")
}
