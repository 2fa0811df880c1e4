fn read(typed: Str) -> Text? { Name.read(typed).map(name => "{name}") }

test "spaces are tidied, and all else stays as it was typed" {
  expect read("  R2   north ") == "R2 north" and read("\tR2\u{a0} north\n") == "R2 north"
  expect read(`R2, "east"`) == `R2, "east"` and read("bÜhne") == "bÜhne"
  expect Name.read(each("", "   ")) == no_name
}

test "a name has at most 24 characters, counted once it's tidy" {
  longest = each(
    "Reflector over the stage",
    "Schallsegel über Bühne 1",
    "Schallsegel u\u{308}ber Bu\u{308}hne 1",
  )
  expect read(longest) == longest and read(" {longest.replace(" ", "   ")} ") == longest
  expect read("{longest}x") is none and read("Reflector above the stage") is none
}

table Key | typed: Str {
  space   | " "
  capital | "R"
  umlaut  | "ü"
  accent  | "e\u{301}"
  wide    | "舞"
}

test "a name is what's typed, less its spare spaces" (start: [Key; 24], rest: List<Key>) {
  keys = start[..] + rest
  var kept = List<Key>()
  for key in keys {
    if key != :space or (kept.last() else :space) != :space { kept.push(key) }
  }

  if kept.last() == :space { _ = kept.pop() }
  name = read(keys.map(key => key.typed).join(""))
  expect name == if kept.size <= 24 { kept.map(key => key.typed).join("") } else { none }
}

test "a name reads back as itself, so one that's saved opens again" (typed: Text) {
  name = Name.read(unicode.first_graphemes(typed, 24)) else panic("it's short enough")
  expect Name.read("{name}") == name
}
