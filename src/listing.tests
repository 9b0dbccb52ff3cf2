const header = "clip,last_tick,error,strain"

// The list after the clip's line has become "new".
fn redone(text: Str, name: Str) -> Text {
  var list = parse(text)
  list.put(Entry { name, line: copy "new\n".bytes })
  list.bytes().utf8_lossy()
}

test "a line is replaced where it stands, or added at the end" {
  text = "{header}\nab,1,2,3\na,4,5,6\nA,7,8,9\n"
  expect redone(text, "a") == "{header}\nab,1,2,3\nnew\nA,7,8,9\n"
  expect redone(text, "b") == "{text}new\n"
  expect redone("{header}\n", "a") == "{header}\nnew\n"
}

test "a clip is found by its whole name, however that's written" {
  text = "{header}\n\"a,\"\"b\",1,2,3\n\"a\",4,5,6\nclip,7,8,9\n\"\u{feff}a\",0,0,0\n"
  expect parse(text).entries.map(entry => entry.name) == [`a,"b`, "a", "clip", "\u{feff}a"]
  expect redone(text, "clip") == text.replace("clip,7,8,9", "new")
}

test "the lines of a list that was edited by hand keep their bytes" {
  text = "\u{feff}{header}\r\n\"a\",1,2.5,0\r\nb,4,5,6"
  expect redone(text, "c") == "{text}\nnew\n"
}

test "a file that isn't a list of clips is refused at its first wrong line" {
  expect parse(each("", "\n", "old", "a,1,2,3\n")) fails Mistake { line_number: 1, .. }

  line = each("", "b,1,2", "b,1,2,3,4", "\"b,1,2,3", "b,1\r,2,3", "\"a\",4,5,6")
  expect parse("{header}\na,1,2,3\n{line}\nc,1,2,3\n") fails Mistake { line_number: 3, .. }
}

test "any list that's accepted keeps its bytes" (names: List<Text>, ending: Text) {
  var text = "{header}\n"
  for name in names {
    csv.add_exact_row(edit text, [name, "1", "2", "3"], ',', :lf)
  }

  if Set.of(names).size == names.size and not names.any(name => name.has('\n')) {
    expect parse(text).entries.map(entry => entry.name) == names
  }

  text.add(ending)
  list = parse(text) catch Mistake(_) { return }
  expect list.bytes() == "{text.trim_suffix("\n")}\n".bytes
}
