// Draws a performance as an SVG file that a browser plays in a loop. Its units are millimeters.
import markup
import ./figure { Figure }
import ./motor { Track }
import ./plan { Show }
import ./script { Cue }
import ./units { Point, add_mm, exact_mm, grains_per_mm, mm, ticks_per_second }

// The browser fills in between frames.
pub const ticks_per_frame = 4

// A pose's marks are shown for this long on each side of it, and a word for this long after its
// cue.
const mark_ticks = 12
const caption_ticks = 2 * ticks_per_second

const margin = 40 * grains_per_mm
const apron = 70 * grains_per_mm
const caption_room = 400 * grains_per_mm
const string_width = 8 * grains_per_mm / 10
const font_size = 26 * grains_per_mm

// The shapes that move, in the order that they're drawn.
type Part = bar | string(winch: Size) | bone(Size) | paint(Size)

fn parts(shape: Figure) -> List<Part> {
  List.filled_by(shape.winches.size, index => Part.string(index))
    + [Part.bar]
    + List.filled_by(shape.bones.size, index => Part.bone(index))
    + List.filled_by(shape.paints.size, index => Part.paint(index))
}

fn Part.style(self, shape: Figure) -> Text {
  match self {
    :bar => `stroke="#c89b5c" stroke-width="10"`
    :string(_) => "stroke=\"#e8e2d0\" stroke-width=\"{exact_mm(string_width)}\" opacity=\"0.7\""
    :bone(_) => `stroke="#c89b5c" stroke-width="4"`
    :paint(index) => {
      paint = shape.paints[index]
      "fill=\"#{paint.color}\" stroke=\"#{paint.color}\" stroke-width=\"{mm(paint.width)}\""
    }
  }
}

// One frame of the picture. `places` has each joint's.
data Still { shape: read Figure, tracks: [Track], tick: Size, places: [Point] }

fn Still.new(shape: Figure, tracks: [Track], stills: [Point], frame: Size) -> Still {
  joints = shape.joints.size
  Still { shape, tracks, tick: frame * ticks_per_frame, places: stills[frame * joints..][..joints] }
}

fn Still.hook(self, winch: Size) -> Point {
  @shape.bar.hook_place(@tracks[0].grains(@tick), @shape.winches[winch].hook)
}

// A string's hook, its joint and its slack.
fn Still.string(self, winch: Size) -> (Point, Point, Int) {
  (hook, joint) = (@hook(winch), @places[@shape.winches[winch].joint])
  (hook, joint, @tracks[winch + 1].grains(@tick) - hook.distance(joint))
}

fn Part.add_outline(self, edit out: List<u8>, still: Still) {
  shape = still.shape
  match self {
    :bar => add_polygon(edit out, shape.winches.size, winch => still.hook(winch))
    :string(winch) => {
      (hook, joint, slack) = still.string(winch)
      add_string(edit out, hook, joint, slack)
    }
    :bone(index) => {
      bone = shape.bones[index]
      add_polygon(edit out, 2, end => still.places[if end == 0 { bone.from } else { bone.to }])
    }
    :paint(index) => {
      corners = shape.paints[index].joints
      add_polygon(edit out, corners.size, corner => still.places[corners[corner]])
    }
  }
}

// In SVG, y grows downward.
fn add_coordinates(edit out: List<u8>, before: u8, x: Int, y: Int) {
  out.push(before)
  add_mm(edit out, x)
  out.push(',')
  add_mm(edit out, -y)
}

inline fn add_polygon(edit out: List<u8>, corners: Size, corner: fn(Size) -> Point) {
  for index in 0..corners {
    Point { x, y } = corner(index)
    add_coordinates(edit out, if index == 0 { 'M' } else { 'L' }, x, y)
  }

  out.push('Z')
}

// A slack string sags as a parabola of about its length. This is that curve's control point.
fn sag(hook: Point, joint: Point, slack: Int) -> (Int, Int) {
  span = max(hook.distance(joint), 1)
  bulge = (3 * span * max(slack, 0) / 2).isqrt()
  across = Int(hook.x) - joint.x
  side = if across < 0 { -1 } else { 1 }
  (
    (Int(hook.x) + joint.x) / 2 + side * bulge * (Int(hook.y) - joint.y) / span,
    (Int(hook.y) + joint.y) / 2 - bulge * across.abs() / span,
  )
}

fn add_string(edit out: List<u8>, hook: Point, joint: Point, slack: Int) {
  (control_x, control_y) = sag(hook, joint, slack)
  add_coordinates(edit out, 'M', hook.x, hook.y)
  add_coordinates(edit out, 'Q', control_x, control_y)
  add_coordinates(edit out, ' ', joint.x, joint.y)
}

// The part of the stage that the picture shows.
data View {
  left: Int = -caption_room / 2 - margin,
  right: Int = caption_room / 2 + margin,
  bottom: Int = -apron,
  top: Int = 0,
}

// Widens the view to show a point, and `room` around it.
fn View.include(edit self, x: Int, y: Int, room: Int = margin) {
  @left = min(@left, x - room)
  @right = max(@right, x + room)
  @bottom = min(@bottom, y - room)
  @top = max(@top, y + room)
}

fn View.include_still(edit self, still: Still) {
  for place in still.places { @include(place.x, place.y) }
  for paint in still.shape.paints {
    for joint in paint.joints {
      @include(still.places[joint].x, still.places[joint].y, paint.width / 2)
    }
  }

  for winch in 0..still.shape.winches.size {
    (hook, joint, slack) = still.string(winch)
    @include(hook.x, hook.y)

    // The curve gets at most halfway from its ends to its control point.
    (x, y) = sag(hook, joint, slack)
    for end in [hook, joint] { @include((end.x + x) / 2, (end.y + y) / 2, string_width / 2) }
  }
}

// The font is the browser's, so this allows 3/4 of its size for each byte, which is generous.
fn View.font_size_for(self, cue: Cue) -> Int {
  min(font_size, 4 * (@right - @left) / (3 * (cue.word.size + 1 + cue.gloss.size)))
}

// `stills` is flat, with every joint's place at each frame.
pub fn draw<E>(show: Show, tracks: [Track], stills: [Point], add: fn([u8]) fails E) {
  shape = show.figure
  frames = stills.size / shape.joints.size
  var view = View {}
  for frame in 0..frames { view.include_still(Still(shape, tracks, stills, frame)) }
  for strike in show.script.strikes {
    for mark in strike.marks { view.include(mark.place.x, mark.place.y) }
  }

  duration = (frames - 1) * ticks_per_frame
  add(backdrop(view, shape.bar.height))
  var outline = List<u8>()
  for part in parts(shape) {
    for frame in 0..frames {
      outline.clear()
      if frame > 0 { outline.push(';') }
      part.add_outline(edit outline, Still(shape, tracks, stills, frame))
      if frame == 0 {
        add(concat(["<path {part.style(shape)} d=\"", outline, "\">"]))
        add("<animate attributeName=\"d\" {looping(duration)} values=\"")
      }

      add(outline)
    }

    add("\"/></path>\n")
  }

  for strike in show.script.strikes {
    add("<g stroke=\"#7ee0c3\" stroke-width=\"1.5\" opacity=\"0\">")
    for mark in strike.marks {
      add("<circle cx=\"{mm(mark.place.x)}\" cy=\"{mm(-mark.place.y)}\" r=\"5\"/>")
    }

    add("{shown(strike.first - mark_ticks, strike.last + mark_ticks, duration)}</g>\n")
  }

  for index, cue in show.script.cues {
    end = min(cue.tick + caption_ticks, show.script.cues.get(index + 1)?.tick else duration)
    caption: Html = "<tspan font-weight='bold'>{cue.word}</tspan> {cue.gloss}"
    add("<text x=\"{mm((view.left + view.right) / 2)}\" y=\"50\" fill=\"#fff4dc\" opacity=\"0\"")
    size = view.font_size_for(cue)
    add(if size < font_size { " font-size=\"{exact_mm(size)}\">" } else { ">" })
    add("{caption.xml()}{shown(cue.tick, end, duration)}</text>\n")
  }

  add("</svg>\n")
}

fn backdrop(view: View, rail_height: Int) -> Text {
  (left, top) = (mm(view.left), mm(-view.top))
  (width, height) = (mm(view.right - view.left), mm(view.top - view.bottom))
  """
    <svg xmlns="http://www.w3.org/2000/svg" viewBox="{left} {top} {width} {height}" fill="none"
     stroke-linecap="round" stroke-linejoin="round"
     font-family="sans-serif" font-size="{exact_mm(font_size)}" text-anchor="middle">
    <rect x="{left}" y="{top}" width="{width}" height="{height}" fill="#1c2333"/>
    <rect x="{left}" y="0" width="{width}" height="{mm(-view.bottom)}" fill="#4a3222"/>
    <rect x="{left}" y="{mm(-rail_height - grains_per_mm)}" width="{width}" height="2" fill="#59627a"/>

    """
}

fn looping(duration: Size) -> Text {
  "dur=\"{units.seconds(duration)}s\" repeatCount=\"indefinite\""
}

// Makes its parent visible from one tick to another, in each loop.
fn shown(from: Int, to: Int, duration: Size) -> Text {
  times = [from, to].map(tick => (F64(max(tick, 0)) / F64(duration)).to_fixed(9)).join(";")
  "<animate attributeName=\"opacity\" {looping(duration)} calcMode=\"discrete\" "
    + "values=\"0;1;0\" keyTimes=\"0;{times}\"/>"
}
