import ./calendar { day_text }

// The days on which something may have happened. An end that's none is open. It's never empty.
pub data Span { earliest: Int? = none, latest: Int? = none }
  where if earliest is some(first) and latest is some(last) { first <= last } else { true }

pub fn Span.has(self, day: Int) -> Bool {
  claim result == ((@earliest else day) <= day <= (@latest else day))

  not (@earliest is some(first) and day < first) and not (@latest is some(last) and day > last)
}

// Returns the smallest span that covers both.
pub fn Span.cover(self, other: Span) -> Span {
  claim every day: Int {
    if @has(day) or other.has(day) { result.has(day) }
  }

  Span {
    earliest: if @earliest is some(a) and other.earliest is some(b) { min(a, b) } else { none },
    latest: if @latest is some(a) and other.latest is some(b) { max(a, b) } else { none },
  }
}

pub fn Span.text(self) -> Text {
  match (@earliest, @latest) {
    (some(first), some(last)) if first == last => day_text(first)
    (some(first), some(last)) => "{day_text(first)} to {day_text(last)}"
    (some(first), none) => "{day_text(first)} or later"
    (none, some(last)) => "{day_text(last)} or earlier"
    (none, none) => "any time"
  }
}
