// Small figures and scripts that the tests of several modules use.
import ./figure
import ./plan
import ./script

// A weight on a string of 250 mm.
pub const pendulum = """
  bar height 500 travel -200 200 speed 400 step 0.1
  joint bob at 0 250 mass 10
  string line to bob hook 0 length 50 700 speed 400 step 0.1
  """

// A body with an arm of two bones, and a string to its hand.
pub const arm = """
  bar height 500 travel -200 200 speed 300 step 0.1
  joint body at 0 300 mass 50
  joint elbow at 30 260 mass 5
  joint hand at 80 260 mass 5
  bone body elbow
  bone elbow hand
  string back to body hook 0 length 50 600 speed 300 step 0.1
  string wrist to hand hook 80 length 50 600 speed 500 step 0.2
  """

// The arm lifts its hand, and then steps to the right.
pub const wave = """
  pose raised
    put hand at 60 310
  at 30 strike raised until 35
  at 30 say napay to greet
  at 70 strike rest shift 30 0
  """

pub fn show(figure_text: Str, script_text: Str) -> plan.Show {
  shape = figure.parse(figure_text)
  plan.Show(shape, script.parse(script_text, shape))
}
