// Works out what's between quotes in a table's text. That doesn't depend on the table's separator.

// `start` is the opening quote's position, and `end` is just past the closing one. A quote that's
// never closed runs to the end of the text.
pub data Quoted { start: Size, end: Size }

pub type QuotedParts { text: Str, searched: Size = 0 }

pub fn quoted_parts(text: Str) -> QuotedParts { QuotedParts { text } }

pub QuotedParts is Iterator {
  fn next(edit self) -> Quoted? {
    start = @searched + try @text[@searched..].find('"')
    @searched = start

    // A doubled quote doesn't end its part.
    while @text.get(@searched) == '"' {
      inside = @searched + 1
      @searched = @text[inside..].find('"').map(size => inside + size + 1) else @text.size
    }

    Quoted { start, end: @searched }
  }
}

// Splits the text after each `mark` that's outside quotes, so the pieces add up to the whole text.
pub fn split_outside_quotes(text: Str, mark: Ascii) -> List<Str> {
  var pieces = List<Str>(), parts = quoted_parts(text), start = 0, searched = 0
  loop {
    quoted = parts.next()
    while text[searched..quoted?.start else text.size].find(mark) is some(gap) {
      searched += gap + 1
      pieces.push(text[start..searched])
      start = searched
    }

    searched = quoted?.end else break
  }

  pieces.push(text[start..])
  pieces
}
