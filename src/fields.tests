fn shown(note: Str) -> Text {
  fields = fields_of(note) else return "none"
  fields.map((name, value) => "{name.utf8_lossy()}:{value.utf8_lossy()}").join("|")
}

test "spaces and tabs split a note, and a field is split at its first =" {
  expect shown("a=1 \t b=2=3\tc=") == "a:1|b:2=3|c:"
  expect shown("a=1\u{c}b=2\u{a0}c=3") == "a:1\u{c}b=2\u{a0}c=3"
}

test "words before the first field are passed over" {
  expect shown(`sold =1 "a"=2 "b=3" c"="4 d=5`) == "d:5"
  expect shown("") == "none"
}

test "quotes keep a word together, and stay in its value" {
  expect shown(`a="x b=1" c=y" "z`) == `a:"x b=1"|c:y" "z`
}

test "a backslash escapes only between quotes" {
  expect shown(`a="x\" b=1" c="\\" d=2`) == `a:"x\" b=1"|c:"\\"|d:2`
  expect shown(`a=x\ b=\"y z"`) == `a:x\|b:\"y z"`
}

test "a note with an unclosed quote has no fields" {
  expect shown(each(`a=1 b="x`, `a=1 b="x\"`, `a=1 b="x\`, `a=1 "`)) == "none"
}

test "the last mention gives the value, and names are compared exactly" {
  expect shown("a=1 A=2 a=3") == "a:3|A:2"
  expect fields_of(concat([[0xe8], "=1 ", [0xe9], "=2"]))?.size == 2
}

// Words that aren't fields, though some come close.
table Word     | text: Str {
  plain        | "York"
  no_name      | "=1"
  quoted_name  | `"a"=1`
  quoted_field | `"x a=1 "`
  backslash    | `\`
  form_feed    | "\u{c}"
}

table Gap | text: Str {
  space   | " "
  tab     | "\t"
  wide    | " \t "
}

// The value starts with `first`, or else with nothing. `gap` comes after the whole value.
data Logged { name: u8, first: Word?, rest: List<(Gap, Word)>, gap: Gap }

test "every value is read back whole" (remarks: List<(Word, Gap)>, logged: List<Logged>) {
  var note = remarks.map(((word, gap)) => "{word.text}{gap.text}").join("")
  var wanted = Map<Text, Text>()
  for field in logged {
    name = "f{field.name % 4}"
    rest = field.rest.map(((gap, word)) => "{gap.text}{word.text}").join("")
    value = "{field.first?.text else ""}{rest}"
    note += "{name}={value}{field.gap.text}"
    wanted[name] = value
  }

  found = fields_of(note) else Map()
  expect found.size == wanted.size
  for name, value in wanted { expect found.get(name) == value.bytes }
}

// Takes one word at a time, and jumps over each quoted part.
fn plain_fields(note: [u8]) -> Map<List<u8>, List<u8>> {
  var fields = Map<List<u8>, List<u8>>(), at = 0
  var latest: (List<u8>, Int)? = none  // The latest field's name, and where its value starts.
  while at < note.size {
    start = at
    while at < note.size and note[at] is not ' ' | '\t' {
      if note[at] == '"' {
        at += 1
        while at < note.size and note[at] != '"' {
          at += if note[at] == '\\' { 2 } else { 1 }
        }

        if at >= note.size { return Map() }
      }

      at += 1
    }

    word = note[start..at]
    if word.find_where(byte => byte is '=' | '"') is some(cut) and cut > 0 and word[cut] == '=' {
      latest = (word[..cut], start + cut + 1)
    }

    if not word.is_empty() and latest is some((name, from)) { fields[name] = note[from..at] }

    at += 1
  }

  fields
}

test "agrees with a plain reader on every short note" {
  alphabet: List<u8> = ['a', 0xff, '=', '"', '\\', ' ', '\t']
  size = each(0..=7)
  for number in 0..alphabet.size.pow(size) {
    note = List.filled_by(size, at => alphabet[number / alphabet.size.pow(at) % alphabet.size])
    plain = plain_fields(note)
    match fields_of(note) {
      none => expect plain.is_empty()
      some(found) => expect found.size == plain.size > 0
        and plain.all((name, value) => found.get(name) == value[..])
    }
  }
}

test "a name is allowed exactly when a note can have a field of that name" {
  alphabet: List<u8> = ['a', 0xff, '=', '"', '\\', ' ', '\t']
  size = each(0..=4)
  for number in 0..alphabet.size.pow(size) {
    name = List.filled_by(size, at => alphabet[number / alphabet.size.pow(at) % alphabet.size])
    expect is_name(name) == plain_fields(concat([name, "=1"])).has(name)
  }
}
