test "a whole name is preferred to a method of any object" {
  functions = parse("""
    # The old toolkit
    display: alert, *.write,
      box(2, 3)
    logging: logFile.write
    """)

  expect functions.find(["alert"]) == Listing { role: :display }
  expect functions.find(["box"]) == Listing { role: :display, positions: [2, 3] }
  expect functions.find(["app.pane.write"]) == Listing { role: :display }
  expect functions.find(["logFile.write"]) == Listing { role: :logging }
  expect functions.find(["write"]) is none and functions.find(["ui.alert"]) is none
}

test "the translation call is tr unless another is named" {
  expect parse("display: a").translator == "tr"
  functions = parse("display: a\ntranslate: i18n.t")
  expect functions.translator == "i18n.t" and functions.find(["tr"]) is none
  expect functions.find(["i18n.t"]) == Listing { role: :translate }
}

fn complaint(text: Str) -> Text {
  _ = parse(text) catch e { return "{e.line}: {e.message}" }
  "accepted"
}

test "a mistake in the lists is refused" {
  expect complaint("logging: log") == "1: no display function is listed"
  expect complaint("display: a b") == "1: expected display, logging, keys or translate"
  expect complaint("display: a\nlogging: a") == "2: `a` is listed twice"
  expect complaint("display: a(0)") == "1: expected an argument's position, counted from 1"
  expect complaint("display: a.") == "1: expected a function's name"
  expect complaint("display: a\ntranslate: *.t") == "2: `translate` takes just one plain name"
  expect complaint("display: tr") == "1: `tr` is in a list, so `translate` has to name another"
}
