import ./figure
import ./samples

// Compares the sample pendulum with a winches.csv that has these lines after tick 0.
fn agree_after_home(more: [Str]) -> Bool {
  opening: List<Str> = ["tick,bar_steps,bar_mm,line_steps,line_mm", "0,0,0,0,250"]
  var left = (opening + more).reversed()
  winches_agree(figure.parse(samples.pendulum), () => left.pop().map(line => copy line.bytes))
}

test "each motor's step is compared at its first move, however late" {
  expect agree_after_home([]) and agree_after_home(["1,0,0,0,250"])
  expect agree_after_home(["1,0,0,-2,249.8", "2,0,0,-3,249.5", "3,4,0.4,0,249.5"])
  expect not agree_after_home(["1,0,0,-2,249.8", "2,0,0,-3,249.5", "3,2,0.4,0,249.5"])
  expect not agree_after_home(["1,0,0,0,250", "2,1,0.1,-2,249.9"])
}

test "a line that can't be read doesn't agree" {
  line = each("", "1,0,0", "1,0,0,x,250", "1,0,0,1,x", "1,0,0,9223372036854775807,250")
  expect not agree_after_home([line])
}
