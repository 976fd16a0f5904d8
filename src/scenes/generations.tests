// Three versions of one record, for scenes that mix them.

// Any of these can read any other, except that the last is too wide for the first two.
pub table Generation | declared: Str {
  first              | `{n: int16}`
  renamed            | `{serial was n: int16, tip: int8 = 5}`
  widened            | `{n: int64}`
}

pub fn numbered(generation: Generation, n: Int) -> Text {
  if generation == :renamed { "\{\"serial\":{n},\"tip\":5}" } else { "\{\"n\":{n}}" }
}
