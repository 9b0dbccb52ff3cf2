import ./samples

fn read(text: Str) -> Script {
  :show(story) = parse(text, figure.parse(samples.arm)) else panic("it has clips")
  story
}

fn read_clips(text: Str) -> List<Clip> {
  :clips(clips) = parse(text, figure.parse(samples.arm)) else panic("it has no clips")
  clips
}

// The objection to lines that are added to the sample script, after its fifth.
fn objection_to(more: Str) -> Text {
  _ = read("{samples.wave}\n{more}") catch mistake {
    return "{mistake.line_number else 0}: {mistake.message}"
  }

  "none"
}

test "a script has strikes and cues, and ends a second after the last" {
  script = read(samples.wave)
  hand = Mark { joint: 2, place: Point { x: 6_000_000, y: 31_000_000 } }
  expect script.strikes[0]
    == Strike { pose: "raised", first: 30, last: 35, shift: Shift {}, marks: [hand] }
  expect script.cues == [Cue { tick: 30, word: "napay", gloss: "to greet" }]
  expect script.last_tick == 170
  expect read("{samples.wave}\nat 500 say t'inkuy").last_tick == 600
}

test "the pose rest is the whole figure as drawn, and a shift moves it" {
  marks = read("at 0 strike rest shift 30 -10").strikes[0].marks
  expect marks.map(mark => "{units.exact_mm(mark.place.x)},{units.exact_mm(mark.place.y)}")
    == ["30,290", "60,250", "110,250"]
}

test "each word keeps its own tick, in whatever order they're written" (ticks: Set<u16>) {
  var text = "at 0 strike rest\n"
  for tick in ticks { text.add("at {tick} say word{tick}\n") }
  expected = ticks.keys().sorted().map(tick => Cue { tick, word: "word{tick}", gloss: "" })
  expect read(text).cues == expected
}

test "strikes are sorted, and may touch but not overlap" {
  expect read("{samples.wave}\nat 0 strike rest until 29").strikes.map(strike => strike.first)
    == [0, 30, 70]
  expect objection_to("at 35 strike rest") == `6: "raised" is held at tick 35`
  expect objection_to("at 0 strike rest until 30") == `3: "rest" is held at tick 30`
}

test "a mistake is explained" {
  expect objection_to("at 30 say tusuy") == `6: "napay" is said at tick 30`
  expect objection_to("at 90 strike bow") == `6: no pose above is named "bow"`
  expect objection_to("at 90 bow") == `6: expected say or strike, but found "bow"`
  expect objection_to("at 90 strike rest until 89")
    == `6: expected a whole number from 90 to 8640000, but found "89"`
  expect objection_to("pose rest") == `6: "rest" is already a pose`
  expect objection_to("put hand at 0 0") == "6: a put has to follow a pose or another put"
  expect objection_to("pose p\nat 90 strike p") == `7: "p" puts no joint anywhere`
  expect objection_to("pose p\nput hand at 0 0\nput hand at 1 1")
    == `8: this pose has already put "hand" somewhere`
  expect read("at 5 say napay") fails Mistake { line_number: none, .. }
}

test "a comment or a gloss doesn't swallow the lines after an unusual line break" {
  expect objection_to("at 80 say tusuy # fast\rat 90 say tiyay")
    == "6: a line has to end with LF or CR LF"
  expect objection_to("at 80 say tusuy to dance\u{2028}at 90 say tiyay")
    == "6: a line has to end with LF or CR LF"
}

test "a damaged script is read or refused, with no panic" (position: u16, patch: Text) {
  at = Int(position) % samples.wave.size
  damaged = samples.wave[..at] + patch + samples.wave[at + 1..]
  text = each("{damaged}", "clip a\n{damaged}\nclip b\nat 0 strike rest")
  _ = parse(text, figure.parse(samples.arm)) catch _ { return }
}

test "a clip is the script that has only its events, and a pose serves every line below it" {
  (up, down) = ("pose up\nput hand at 60 310", "pose down\nput hand at 60 200")
  first = "at 30 strike up until 35\nat 30 say napay to greet"
  second = "at 30 say napay\nat 70 strike down\nat 5 strike up"
  expect read_clips("{up}\nclip t'aqsay\n{down}\n{first}\nclip ñawi # two\n{second}") == [
    Clip { name: "t'aqsay", script: read("{up}\n{first}") },
    Clip { name: "ñawi", script: read("{up}\n{down}\n{second}") },
  ]
}

fn objection_to_clips(text: Str) -> Text {
  _ = read_clips(text) catch mistake { return "{mistake.line_number else 0}: {mistake.message}" }
  "none"
}

test "a mistake in a script's clips is reported with its line" {
  rest = "at 0 strike rest"
  expect objection_to_clips("\n{each("at 9 say a\n{rest}", "{rest}\nat 9 say a")}\nclip a\n{rest}")
    == "2: in a script with clips, an at has to follow a clip"
  expect objection_to_clips("clip a\nat 0 say a\nclip b\n{rest}")
    == "1: a clip has to strike at least one pose"
  expect objection_to_clips("clip a\n{rest}\nclip b") == "3: a clip has to strike at least one pose"
  expect objection_to_clips("clip a\n{rest}\nclip b\n{rest}\nclip a\n{rest}")
    == `5: "a" is already a clip`
  expect objection_to_clips("clip {each("a/b", "a\\b", "a.b", "..")}\n{rest}")
    == "1: a clip's name can't have a slash, a backslash or a dot"
  expect objection_to_clips("clip") == "1: expected the clip's name, but the line ends"
  expect objection_to_clips("clip a b") == `1: expected the end of the line, but found "b"`
  expect objection_to_clips("pose p\nclip a\nput hand at 0 0")
    == "3: a put has to follow a pose or another put"
  expect objection_to_clips("clip a\nat 0 strike p\nclip b\npose p\nput hand at 0 0")
    == `2: no pose above is named "p"`
  expect objection_to_clips("clip a\n{rest}\n{rest}\nclip b\n{rest}")
    == `3: "rest" is held at tick 0`
}
