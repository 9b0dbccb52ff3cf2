import sim
import ./plain
import ./samples
import ./puppets

fn drawn(figure_text: Str, script_text: Str) -> Text {
  show = samples.show(figure_text, script_text)
  var svg = List<u8>()
  tracks = plain.tracks(show, plan.first_plan(show))
  draw(show, tracks, plain.stills(show, tracks), bytes => svg.extend(bytes))
  svg.into_text() else panic("the picture isn't UTF-8")
}

test "paint follows its joint, with a frame for every fourth tick" {
  svg = drawn("{samples.pendulum}\npaint c0392b width 30 over bob", "at 20 strike rest shift 0 10")
  line = svg.lines().first_where(line => line.contains("#c0392b")) else panic("there's no paint")
  expect line.contains(`stroke-width="30.00" d="M0.00,-250.00Z"`) and line.contains(`dur="1.20s"`)
  expect line.count(";") == 30 and line.ends_with(`;M0.00,-260.00Z"/></path>`)
}

test "a caption is escaped, and lasts from its cue until the next" {
  svg = drawn(samples.pendulum, "at 100 strike rest\nat 50 say a<b & c\nat 100 say d")
  expect svg.contains("a&lt;b</tspan> &amp; c<animate")
  expect svg.contains(`keyTimes="0;0.250000000;0.500000000"`)
  expect svg.contains(`keyTimes="0;0.500000000;1.000000000"`)
}

// The text after each `start`, up to the next quote.
fn values_after(svg: Str, start: Str) -> List<Text> {
  svg.split_text(start).list()[1..].map(rest => Text(rest.cut('"').0))
}

fn numbers_in(text: Str) -> List<F64> {
  text.split_in(ascii_set("MLQZ, ")).filter_map(word => word.to_float())
}

fn numbers_after(svg: Str, start: Str) -> List<F64> {
  values_after(svg, start).flat_map(value => numbers_in(value))
}

// Whether the picture has this point, and `radius` around it, to the hundredth that it's written
// in.
fn is_in_view(view: [F64], x: F64, y: F64, radius: F64) -> Bool {
  room = radius - 0.02
  view[0] + room <= x <= view[0] + view[2] - room
    and view[1] + room <= y <= view[1] + view[3] - room
}

// A usual sans-serif font's letters average under 0.7 of its size, even in bold.
fn does_caption_fit(svg: Str, caption: Str) -> Bool {
  size = numbers_after(svg, `font-size="`).last() else panic("there's no font size")
  0.7 * size * F64(caption.char_count()) <= numbers_after(svg, `viewBox="`)[2]
}

test "the ring of a pose that's out of reach is in view" {
  svg = drawn(samples.pendulum, "at 100 strike rest shift 400 0")
  expect is_in_view(numbers_after(svg, `viewBox="`), 400.0, -250.0, 5.0)
}

test "a long gloss doesn't push its word out of view" {
  caption = "napaykuy to greet, to salute, to pay one's respects to someone"
  expect does_caption_fit(drawn(samples.pendulum, "at 9 strike rest\nat 9 say {caption}"), caption)
}

// Some points along an outline, which is a polygon or one curve.
fn points_along(outline: Str) -> List<(F64, F64)> {
  numbers = numbers_in(outline)
  points = List.filled_by(numbers.size / 2, at => (numbers[2 * at], numbers[2 * at + 1]))
  if not outline.contains("Q") { return points }

  List.filled_by(9, eighths => {
    part = F64(eighths) / 8.0
    (first, middle, last) = ((1.0 - part).powi(2), 2.0 * part * (1.0 - part), part * part)
    (
      first * points[0].0 + middle * points[1].0 + last * points[2].0,
      first * points[0].1 + middle * points[1].1 + last * points[2].1,
    )
  })
}

test "all that's drawn is in view" (is_wild: Bool) {
  caption = "a {"to go ".repeat(Sim.below(40))}far"
  svg = drawn(
    "{samples.any_figure(is_wild)}paint 2b3a67 width {sim.one_of([0, 150, 2000])} over j0",
    "{samples.any_script(is_wild)}at 9 say {caption}",
  )

  view = numbers_after(svg, `viewBox="`)
  for line in svg.lines().filter(line => line.starts_with("<path")) {
    radius = numbers_after(line, `stroke-width="`)[0] / 2.0
    for outline in values_after(line, `values="`)[0].split(';') {
      for (x, y) in points_along(outline) { expect is_in_view(view, x, y, radius) }
    }
  }

  ys = numbers_after(svg, `cy="`)
  for ring, x in numbers_after(svg, `cx="`) { expect is_in_view(view, x, ys[ring], 6.0) }
  expect does_caption_fit(svg, caption)
}

fn string_curve(hook: Point, joint: Point, slack: Int) -> Text {
  var curve = List<u8>()
  add_string(edit curve, hook, joint, slack)
  curve.utf8_lossy()
}

fn plain_outline(part: Part, shape: Figure, puppet: puppets.Puppet) -> Text {
  corners: List<Point> = match part {
    :string(winch) => return string_curve(
      puppet.hook(winch),
      puppet.place(shape.winches[winch].joint),
      puppet.slack(winch),
    )
    :bar => List.filled_by(shape.winches.size, winch => puppet.hook(winch))
    :bone(index) => [puppet.place(shape.bones[index].from), puppet.place(shape.bones[index].to)]
    :paint(index) => shape.paints[index].joints.map(joint => puppet.place(joint))
  }

  "M{corners.map(corner => "{mm(corner.x)},{mm(-corner.y)}").join("L")}Z"
}

test "each part has the plain puppet's outline in each frame" (is_wild: Bool) {
  (figure_text, script_text) = (samples.any_figure(is_wild), samples.any_script(is_wild))
  show = samples.show(figure_text, script_text)
  moving = parts(show.figure)
  var outlines = List.filled(moving.size, List<Text>())
  plain.act(show, plain.tracks(show, plan.first_plan(show)), (tick, puppet) => {
    if tick % 4 != 0 { return }
    for index, part in moving {
      outlines[index].push(plain_outline(part, show.figure, puppet))
    }
  })

  svg = drawn(figure_text, script_text)
  for index, line in svg.lines().filter(line => line.starts_with("<path")) {
    expect line.contains(" d=\"{outlines[index][0]}\">")
    expect line.ends_with(" values=\"{outlines[index].join(";")}\"/></path>")
  }

  expect svg.count("<path") == moving.size
}

test "a taut string is straight, and a slack one sags" {
  hook = Point { x: 0, y: 8_000_000 }
  joint = Point { x: 6_000_000, y: 0 }
  expect string_curve(hook, joint, -5) == "M0.00,-80.00Q30.00,-40.00 60.00,0.00"
  expect string_curve(hook, joint, 600_000) == "M0.00,-80.00Q6.00,-22.00 60.00,0.00"
  expect string_curve(hook, hook, 600_000) == "M0.00,-80.00Q0.00,-80.00 0.00,-80.00"
}

type Millimeters = Int where -2000 <= it <= 2000
type Height = Int where 0 <= it <= 2000
type BarHeight = Int where 0 <= it <= 1000

// The figure is valid by construction. Its masses and marks may be absurd, and its strings may
// fight.
test "no figure or pose within the limits overflows the simulation or its picture" (
  bar_height: BarHeight,
  masses: [figure.Grams; 2],
  drag: figure.Drag,
  mark: (Millimeters, Height),
  shift: (Millimeters, Millimeters),
) {
  svg = drawn(
    """
      bar height {bar_height} travel -2000 2000 speed 20000 step 0.00001
      drag {drag}
      joint a at 1999 0 mass {masses[0]}
      joint b at 2000 0 mass {masses[1]}
      bone a b
      string s to a hook 500 length 1 2000 speed 20000 step 200
      string t to b hook 1999 length 1 2000 speed 20000 step 0.00001
      """,
    "pose p\nput a at {mark.0} {mark.1}\nat 1 strike p shift {shift.0} {shift.1}",
  )
  expect svg.ends_with("</svg>\n")
}
