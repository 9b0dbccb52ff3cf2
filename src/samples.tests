// Small figures and scripts that the tests of several modules use, and the shows and performances
// that the real code makes of them.
import sim
import ./figure
import ./performance { Draft, Page, Performance }
import ./plan { Plan, Show }
import ./script
import ./stages { Stage }

pub const runa: Str = embed "../examples/runa.figure"
pub const verbs: Str = embed "../examples/verbs.script"

// A weight on a string of 250 mm.
pub const pendulum = """
  bar height 500 travel -200 200 speed 400 step 0.1
  joint bob at 0 250 mass 10
  string line to bob hook 0 length 50 700 speed 400 step 0.1
  """

// A body with an arm of two bones, and a string to its hand.
pub const arm = """
  bar height 500 travel -200 200 speed 300 step 0.1
  joint body at 0 300 mass 50
  joint elbow at 30 260 mass 5
  joint hand at 80 260 mass 5
  bone body elbow
  bone elbow hand
  string back to body hook 0 length 50 600 speed 300 step 0.1
  string wrist to hand hook 80 length 50 600 speed 500 step 0.2
  """

// The arm lifts its hand, and then steps to the right.
pub const wave = """
  pose raised
    put hand at 60 310
  at 30 strike raised until 35
  at 30 say napay to greet
  at 70 strike rest shift 30 0
  """

// A bone of 100 mm, on two strings whose hooks are 300 mm apart.
pub const bone = """
  bar height 500 travel -200 200 speed 300 step 0.1
  joint a at -50 300 mass 20
  joint b at 50 300 mass 20
  bone a b
  string left to a hook -150 length 50 600 speed 500 step 0.1
  string right to b hook 150 length 50 600 speed 500 step 0.1
  """

// A script that lifts `bone`, and puts its ends this many millimeters apart.
pub fn spread(width: Int) -> Text {
  """
    pose wide
    put a at {-width / 2} 450
    put b at {width / 2} 450
    at 100 strike wide until 150
    """
}

// A leg whose foot rests on the floor, and drags there when the bar moves.
pub const stilt = """
  bar height 500 travel -200 200 speed 400 step 0.1
  joint hip at 0 100 mass 20
  joint foot at 2 0 mass 20
  bone hip foot
  string line to hip hook 0 length 50 600 speed 400 step 0.1
  home 3
  """

pub fn show(figure_text: Str, script_text: Str) -> Show {
  shape = figure.parse(figure_text)
  :show(story) = script.parse(script_text, shape) else panic("the script has clips")
  Show(shape, story)
}

// The real code's performance of a whole plan, with no guesses to go by.
pub fn performance_of(stage: Stage, plan: Plan) -> Performance {
  Performance(stage, Draft { pages: pages(stage.show, plan), estimate: 0 })
}

// The real code's performance of a clip's first plan.
pub fn first_performance(stage: Stage) -> Performance {
  performance_of(stage, plan.first_plan(stage.show))
}

// Cuts a whole plan into pages.
fn pages(show: Show, take plan: Plan) -> List<Page> {
  var found = List<Page>()
  while not plan.wishes.is_empty() {
    page = plan.tear_off(min(plan.first + performance.page_ticks(show), plan.end()))
    found.push(Page { plan: Frozen.of(page.packed()) })
  }

  found
}

// A figure that's valid by construction. A wild one may be meters wide, have absurd masses and
// motors, and have bones of a millimeter. A tame one is like a real puppet.
pub fn any_figure(is_wild: Bool) -> Text {
  size = if is_wild { sim.one_of([3, 300, 1300]) } else { 150 }
  middle = if is_wild { sim.one_of([0, size - 2000, 2000 - size]) } else { 0 }
  height = if is_wild { Sim.below(1400) } else { 450 }
  joints = 1 + Sim.below(5)
  var text = "bar height {height} travel {any_travel(is_wild)} {any_gearing(is_wild)}\n"
  text.add("drag {sim.one_of([0, 20, 20, 999, 1000])}\n")

  // No two joints have the same height, so a bone can join any pair.
  var places = List<(Int, Int)>()
  for joint in 0..joints {
    x = middle + Sim.below(size) - size / 2
    y = joint * (size / 5 + 1) + if is_wild { 0 } else { Sim.below(10) }
    mass = if is_wild { sim.one_of([1, 7, 100_000]) } else { 5 + Sim.below(20) }
    text.add("joint j{joint} at {x} {y} mass {mass}\n")
    places.push((x, y))
    for _ in 0..min(joint, 1 + Sim.below(2)) {
      other = Sim.below(joint)
      text.add(sim.one_of(["bone j{joint} j{other}\n", "bone j{other} j{joint}\n"]))
    }
  }

  for winch in 0..sim.one_of([1, 2, 3, 7, 8]) {
    joint = Sim.below(joints)
    hook = places[joint].0 + sim.one_of([-1, 1]) * (1 + Sim.below(size / 3))
    text.add("string s{winch} to j{joint} hook {hook} length 1 2000 {any_gearing(is_wild)}\n")
  }

  text + "paint c0392b width 9 over j0 j{joints - 1}\n"
}

fn any_travel(is_wild: Bool) -> Str {
  if is_wild { sim.one_of(["0 0", "-2000 2000", "-0.5 70.3"]) } else { "-200 200" }
}

fn any_gearing(is_wild: Bool) -> Str {
  if not is_wild {
    return sim.one_of(["speed 400 step 0.1", "speed 300 step 0.00625"])
  }

  sim.one_of(["speed 20000 step 0.00001", "speed 20000 step 200", "speed 70 step 0.30001"])
}

// A short script for `any_figure`, with marks that may be out of reach.
pub fn any_script(is_wild: Bool) -> Text {
  far = if is_wild { 2000 } else { 60 }
  var text = "pose p\nput j0 at {Sim.below(2 * far) - far} {Sim.below(far)}\n", tick = Sim.below(3)
  for _ in 0..=Sim.below(3) {
    last = tick + sim.one_of([0, 0, 9])
    shift = "{Sim.below(2 * far) - far} {Sim.below(far) - far / 4}"
    text.add("at {tick} strike {sim.one_of(["p", "rest"])} until {last} shift {shift}\n")
    tick = last + 1 + Sim.below(20)
  }

  text + "at {Sim.below(9)} say a<b one, two\n"
}
