import ./samples

// The message for a line that's added to the sample arm, as its ninth.
fn objection_to(line: Str) -> Text {
  _ = parse("{samples.arm}\n{line}") catch mistake {
    expect mistake.line_number == 9
    return mistake.message
  }

  "none"
}

test "bones and strings are as long as they're drawn" {
  figure = parse(samples.arm)
  expect figure.joints.map(joint => joint.name) == ["body", "elbow", "hand"]
  expect figure.bones[0] == Bone { from: 0, to: 1, length: 50 * grains_per_mm }
  expect figure.motors().map(motor => Int(motor.home)) == [0, 2000, 1200]
  expect figure.drag == 20
}

type Rail = i32 where 0 <= it <= max_length
type Shortest = i32 where min_length <= it <= 200 * grains_per_mm
type Longest = i32 where 400 * grains_per_mm <= it <= max_length
type Step = Int where 1 <= it <= 100 * grains_per_mm

fn rating_text(rating: Rating) -> Text {
  (low, high) = (exact_mm(rating.low), exact_mm(rating.high))
  "{low} {high} speed {exact_mm(rating.speed)} step {exact_mm(rating.step)}"
}

// A motor's limits are proved of its Rating, so they're only as good as its reading.
test "each motor has just the limits that its line gives" (
  rail: (Rail, Rail),
  lengths: [(Shortest, Longest); 2],
  steps: [Step; 3],
  speeds: [motor.Speed; 3],
) {
  ranges: [(Offset, Offset)] = [
    (-rail.0, rail.1),
    (lengths[0].0, lengths[0].1),
    (lengths[1].0, lengths[1].1),
  ]
  ratings = List.filled_by(3, index => Rating {
    low: ranges[index].0,
    high: ranges[index].1,
    speed: max(speeds[index], 100 * steps[index]),
    step: steps[index],
  })

  figure = parse("""
    bar height 500 travel {rating_text(ratings[0])}
    joint bob at 0 250 mass 10
    string a to bob hook -9 length {rating_text(ratings[1])}
    string b to bob hook 9 length {rating_text(ratings[2])}
    """)
  expect figure.motors().map(found => found.rating) == ratings
}

// The lines that set a figure's limits, which are read alike.
table LimitLine | meaning: Str {
  strain        | "the limit on strain"
  home          | "the distance from home"
}

fn LimitLine.limit_in(self, figure: Figure) -> Int {
  match self {
    :strain => figure.strain_limit
    :home => figure.home_limit
  }
}

// What's proved of strain and of home is only as good as the reading of their limits.
test "a limit is just what its line gives, wherever that is, and the other stays 5 mm" (
  limit: Limit,
) {
  given = each(LimitLine.all)
  var statements = samples.arm.lines().map(line => Text(line))
  statements.insert(each(0, 4, 8), "{given.name} {exact_mm(limit)}")
  figure = parse(statements.join("\n"))
  for line in LimitLine.all {
    expect line.limit_in(figure) == if line == given { limit } else { 5 * grains_per_mm }
  }
}

test "a figure gives each limit once, from 0.1 to 2,000 mm, and it's 5 unless it's given" {
  line = each(LimitLine.all)
  expect exact_mm(line.limit_in(parse(samples.arm))) == "5"
  expect objection_to("{line.name} {each("0.1", "2000")}") == "none"

  wrong = each("0.09999", "2000.00001", "0", "-5", "5mm")
  expect objection_to("{line.name} {wrong}")
    == "expected millimeters from 0.1 to 2000, with up to 5 decimals, but found \"{wrong}\""

  message = "{line.meaning} is already given"
  expect parse("{samples.arm}\n{line.name} 5\n{line.name} 5") fails Mistake {
    line_number: 10,
    message: (message),
  }
}

test "comments, tabs, CR LF and a byte-order mark change nothing" {
  spaced = samples.arm.replace(" ", " \t").replace("\n", " # ñawi\r\n\r\n")
  expect parse("\u{feff}# Maki\n{spaced}") == parse(samples.arm)
}

test "a mistake is explained" {
  expect objection_to("drag 5") == "none"
  expect objection_to("drag 5 6") == `expected the end of the line, but found "6"`
  expect objection_to("drag 1001") == `expected a whole number from 0 to 1000, but found "1001"`
  expect objection_to("bone body") == "expected a joint's name, but the line ends"
  expect objection_to("bone body foot") == `no joint is named "foot"`
  expect objection_to("bone body body") == "a bone is 1 to 2000 mm long"
  expect objection_to("bar") == "there's already a bar"
  expect objection_to("joint hand at 0 0 mass 1") == `"hand" is already a joint`
  expect objection_to("joint foot 0 0") == `expected "at", but found "0"`
  expect objection_to("joint foot at 0 -1 mass 1")
    == `expected millimeters from 0 to 2000, with up to 5 decimals, but found "-1"`
  expect objection_to("joint f\u{1b}t at 0 0 mass 1") == "there's a control character"
  expect objection_to("paint C0392b width 9 over body hand") == "none"
  expect objection_to(`paint "/><a> width 9 over body`)
    == "a color is six hex digits, such as c0392b"
  expect objection_to("string bar") == `"bar" is already the name of a motor`
  expect objection_to("string back") == `"back" is already the name of a motor`
  expect objection_to("string s to body hook 0 length 10 199 speed 100 step 1")
    == "the starting position is outside the range: as drawn, it's 200.00 mm"
  expect objection_to("string s to body hook 0 length 10 300 speed 99 step 1")
    == "the speed is less than one step a tick"
}

test "a figure needs its bar first, and a string" {
  expect parse("") fails Mistake { line_number: none, .. }
  expect parse(samples.arm.lines()[0]) fails Mistake { line_number: none, .. }
  expect parse(samples.arm.lines()[1..].join("\n")) fails Mistake { line_number: 6, .. }
}

test "a damaged figure is read or refused, with no panic" (position: u16, patch: Text) {
  at = Int(position) % samples.arm.size
  _ = parse(samples.arm[..at] + patch + samples.arm[at + 1..]) catch _ { return }
}
