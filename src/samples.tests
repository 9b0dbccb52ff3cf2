// Small figures that the tests of several modules use.

// A weight on a string of 250 mm.
pub const pendulum = """
  bar height 500 travel -200 200 speed 400 step 0.1
  joint bob at 0 250 mass 10
  string line to bob hook 0 length 50 700 speed 400 step 0.1
  """

// A body with an arm of two bones, and a string to its hand.
pub const arm = """
  bar height 500 travel -200 200 speed 300 step 0.1
  joint body at 0 300 mass 50
  joint elbow at 30 260 mass 5
  joint hand at 80 260 mass 5
  bone body elbow
  bone elbow hand
  string back to body hook 0 length 50 600 speed 300 step 0.1
  string wrist to hand hook 80 length 50 600 speed 500 step 0.2
  """
