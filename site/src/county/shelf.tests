import ./policy { even_handed }

// Ways to type or paste what a page shows as one space, and as nothing.
table Gap  | text: Str {
  single   | " "
  doubled  | "  "
  tab      | "\t"
  no_break | "\u{a0}"
  padded   | " \u{200b} "
}

table Unseen  | text: Str {
  nothing     | ""
  zero_width  | "\u{200b}"
  soft_hyphen | "\u{ad}"
  direction   | "\u{200e}"
}

type Spelling { gap: Gap, unseen: Unseen, is_in_capitals: Bool }

fn Spelling.of_name(self, name: Str) -> Text {
  var typed: Text = @unseen.text
  for letter in name.chars {
    if letter == ' ' { typed.add(@gap.text) } else { typed.add("{letter}{@unseen.text}") }
  }

  if @is_in_capitals { unicode.upper(typed) } else { typed }
}

fn named(name: Str) -> Policy { Policy { ..even_handed, name } }

test "however it's typed, a name is refused just if it looks blank or like one in the table" (
  first: Spelling,
  second: Spelling,
) {
  var shelf = Shelf {}
  shelf.save(named(first.of_name("Snow day")))
  expect shelf.save(named(second.of_name(" "))) fails Refusal.blank
  for name in ["Snow day", " Snow day ", "Hills first", "On the sliders"] {
    expect shelf.save(named(second.of_name(name))) fails Refusal.taken
  }

  for name in ["Snowday", "Snow days", "Snów day", "❄️"] { shelf.save(named(second.of_name(name))) }
  expect shelf.policies.size == 5
}

test "what a browser has stored is read back as it was written" {
  stored =
    `{"policies":[{"name":"School day","weights":{"traffic":2,"buses":9,"homes":4,"hills":7}}]}`
  shelf = json.decode<Shelf>(stored)
  expect shelf.policies.map(policy => policy.id()) == ["2 9 4 7 School day"]
  expect json.encode(shelf) == stored
}
