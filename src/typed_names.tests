type Word = rex | max | zoe | o_malley | om | n
type Mark = straight | opening | closing | modifier | acute | grave
type Gap = space | doubled | no_break | tab | wide
type Unseen = nothing | zero_width | direction_mark | soft_hyphen

// A word, and how a keyboard or a paste might have entered it.
data Typed { word: Word, is_upper: Bool, is_plain: Bool, mark: Mark, unseen: Unseen, gap: Gap }
type Typing = List<Typed> where 1 <= it.size <= 2

fn text_of(typing: Typing) -> Text {
  var text = ""
  for typed in typing {
    word = spelling(typed.word, typed.is_plain).replace("'", mark_text(typed.mark))
    text.add(if typed.is_upper { unicode.upper(word) } else { word })
    text.add("{unseen_text(typed.unseen)}{gap_text(typed.gap)}")
  }

  text
}

table spelling(word: Word, is_plain: Bool) -> Str {
  :rex      | _     => "Rex"
  :max      | _     => "Max"
  :zoe      | true  => "Zo\u{eb}"
  :zoe      | false => "Zoe\u{308}"
  :o_malley | _     => "O'M"
  :om       | _     => "OM"
  :n        | _     => "'n'"
}

table mark_text(mark: Mark) -> Str {
  :straight => "\u{27}"
  :opening  => "\u{2018}"
  :closing  => "\u{2019}"
  :modifier => "\u{2bc}"
  :acute    => "\u{b4}"
  :grave    => "\u{60}"
}

table gap_text(gap: Gap) -> Str {
  :space    => " "
  :doubled  => "  "
  :no_break => "\u{a0}"
  :tab      => "\t"
  :wide     => "\u{3000}"
}

table unseen_text(unseen: Unseen) -> Str {
  :nothing        => ""
  :zero_width     => "\u{200b}"
  :direction_mark => "\u{200e}"
  :soft_hyphen    => "\u{ad}"
}

test "two names or kennels are the same exactly if they read the same" (
  one: Typing,
  other: Typing,
) {
  reads_the_same = one.map(typed => typed.word) == other.map(typed => typed.word)
  (first, second) = (text_of(one), text_of(other))
  expect (dog_key(Profile { name: first }) == dog_key(Profile { name: second })) == reads_the_same
  in_kennel = [first, second].map(kennel => dog_key(Profile { name: "Rex", kennel }))
  expect (in_kennel[0] == in_kennel[1]) == reads_the_same
}

test "the six marks read as an apostrophe, and no other character does" {
  // Unicode says that these Greek accents are the grave and the acute, by other numbers.
  marks = Mark.all.map(mark => Text(mark_text(mark))) + ["\u{1fef}", "\u{1ffd}"]
  plain = dog_key(Profile { name: "D'Or" })
  for code in 0..0x10000 {
    character = Char.of(code) else continue
    expect (dog_key(Profile { name: "D{character}Or" }) == plain) == marks.has("{character}")
  }
}
