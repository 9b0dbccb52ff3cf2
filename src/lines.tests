fn statements(text: Str) -> List<Text> {
  var found = List<Text>()
  each_line(text, (edit line) => found.push(line.remainder()))
  found
}

type Row = blank | comment | statement | commented
type RowIndex = Int where 0 <= it < 4

fn Row.written(self, index: Size) -> Text {
  match self {
    :blank => ""
    :comment => "# ñawi"
    :statement => "say {index} to go"
    :commented => "say {index} to go # or to walk"
  }
}

// The endings are all those that Unicode has. One line has the chosen one, or every line does.
test "each statement that an editor shows is read, or the file is refused" (
  rows: [Row; 4],
  odd_row: RowIndex,
  is_everywhere: Bool,
) {
  ending = each("\n", "\r\n", "\r", "\u{b}", "\u{c}", "\u{85}", "\u{2028}", "\u{2029}")
  var text = "", expected = List<Text>()
  for index, row in rows {
    text.add(row.written(index) + if is_everywhere or index == odd_row { ending } else { "\n" })
    if row is :statement | :commented { expected.push("say {index} to go") }
  }

  found = statements(text) catch _ {
    expect not ending.ends_with("\n")
    return
  }

  expect found == expected
}
