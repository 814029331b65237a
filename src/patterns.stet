// Finds a text that fits a pattern, without trying every text against every pattern.

// The fixed pieces of a text. Between each two there may be anything, or nothing.
pub type Pattern = List<Text> where it.size > 0

// For each pattern, returns the index of a text that fits it.
pub fn find_fitting(patterns: [Pattern], texts: [Text]) -> List<Size?> {
  index = Index.new(texts)
  var known = Map<Pattern, Size?>()
  patterns.map(pattern => copy known.get_or_insert_by(pattern, () => index.find(pattern)))
}

// UTF-8 has neither of these bytes, so a piece that has one only fits at that end of a text.
const start_mark: u8 = 0xfe
const end_mark: u8 = 0xff

fn with_ends_marked(pattern: Pattern) -> List<List<u8>> {
  var pieces = pattern.map(piece => copy piece.bytes)
  pieces[0].insert(0, start_mark)
  pieces[pieces.size - 1].push(end_mark)
  pieces
}

fn has_in_order(text: [u8], pieces: [List<u8>]) -> Bool {
  var rest = text
  for piece in pieces {
    at = rest.find_bytes(piece) else return false
    rest = rest[at + piece.size..]
  }

  true
}

// There's a window at each byte of each text, and they're sorted by their keys.
type Index { texts: List<List<u8>>, windows: List<Window> }
type Window { key: Int, text: Size }

const window_size = 7  // as many bytes as fit in a positive Int

fn key_of(bytes: [u8], padding: u8) -> Int {
  var key = 0
  for at in 0..window_size { key = key * 256 + Int(bytes.get(at) else padding) }
  key
}

fn Index.new(plain_texts: [Text]) -> Index {
  texts = plain_texts.flat_map(text => with_ends_marked([text]))
  var windows = List<Window>()
  for text, bytes in texts {
    for at in 0..bytes.size { windows.push(Window { key: key_of(bytes[at..], 0), text }) }
  }

  windows.sort_by_int(window => window.key)
  windows.dedup()
  Index { texts, windows }
}

// Only tries the texts that have the pattern's rarest window.
fn Index.find(self, pattern: Pattern) -> Size? {
  pieces = with_ends_marked(pattern)
  var rarest = @windows[..]
  for piece in pieces {
    for start in 0..piece.size by window_size {
      found = @starting_with(piece.first_items(start + window_size).last_items(window_size))
      if found.is_empty() { return none }
      if found.size < rarest.size { rarest = found }
    }
  }

  // A short piece may be in one text many times.
  if rarest.size > @texts.size { return @texts.find_where(text => has_in_order(text, pieces)) }
  rarest.first_where(window => has_in_order(@texts[window.text], pieces))?.text
}

fn Index.starting_with(self, bytes: [u8]) -> [Window] {
  (low, high) = (key_of(bytes, 0), key_of(bytes, 0xff))
  rest = @windows[@windows.partition_point(window => window.key < low)..]
  rest[..rest.partition_point(window => window.key <= high)]
}
