// Source files, and places in them.

pub data Source { name: Text, text: Text }

// A range of bytes.
pub data Span { start: Size, end: Size } where start <= end

pub fn Span.of(self, text: Str) -> Str { text[@start..@end] }
