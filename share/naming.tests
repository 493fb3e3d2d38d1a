// Each piece of a name has what's typed, and what a reader makes of that.
table Piece       | typed: Str  | seen: Str {
  letter          | "w"         | "w"
  capital         | "W"         | "w"
  cyrillic        | "\u{51d}"   | "\u{51d}"
  bird            | "🐦"        | "🐦"
  space           | " "         | " "
  tab             | "\t"        | " "
  no_break_space  | "\u{a0}"    | " "
  thin_space      | "\u{2009}"  | " "
  wide_space      | "\u{3000}"  | " "
  line_separator  | "\u{2028}"  | " "
  hangul_filler   | "\u{3164}"  | " "
  empty_braille   | "\u{2800}"  | " "
  zero_width      | "\u{200b}"  | ""
  joiner          | "\u{200d}"  | ""
  soft_hyphen     | "\u{ad}"    | ""
  direction_mark  | "\u{200e}"  | ""
  byte_order_mark | "\u{feff}"  | ""
  variation       | "\u{fe0f}"  | ""
  tag             | "\u{e0041}" | ""
  control         | "\u{1}"     | ""
  object          | "\u{fffc}"  | ""
}

test "a name's key is the words that a reader sees" (pieces: List<Piece>) {
  typed = pieces.map(it => it.typed).join("")
  seen = pieces.map(it => it.seen).join("")
  expect key(typed) == seen.words().list().join(" ")
  expect is_visible(typed) == not seen.is_blank()
}

// An invisible character doesn't keep an accent from its letter, and the accent still counts.
expect key("Cafe\u{200b}\u{301}") == key("caf\u{e9}") and key("caf\u{e9}") != key("cafe")
