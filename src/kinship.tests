import ./figure
import ./samples

// Compares the sample pendulum with a winches.csv that has these lines after tick 0.
fn misfit_after_home(more: [Str]) -> Misfit? {
  opening: List<Str> = ["tick,bar_steps,bar_mm,line_steps,line_mm", "0,0,0,0,250"]
  var left = (opening + more).reversed()
  winches_misfit(figure.parse(samples.pendulum), () => left.pop().map(line => copy line.bytes))
}

test "each motor's step is compared at its first move, however late" {
  expect misfit_after_home([]) is none and misfit_after_home(["1,0,0,0,250"]) is none
  expect misfit_after_home(["1,0,0,-2,249.8", "2,0,0,-3,249.5", "3,4,0.4,0,249.5"]) is none
  expect misfit_after_home(["1,0,0,-2,249.8", "2,0,0,-3,249.5", "3,2,0.4,0,249.5"]) == :other_figure
  expect misfit_after_home(["1,0,0,0,250", "2,1,0.1,-2,249.9"]) == :other_figure
}

test "a line that can't be read doesn't agree" {
  line = each("", "1,0,0", "1,0,0,x,250", "1,0,0,1,x", "1,0,0,9223372036854775807,250")
  expect misfit_after_home([line]) == :other_figure
}

test "the steps count to the last line, whatever positions are beside them" {
  // The bar may take 40 steps a tick, and 2,000 in all.
  to_the_end = List.filled(50, "1,-40,-4,0,250"[..])
  expect misfit_after_home(to_the_end) is none
  expect misfit_after_home(to_the_end + ["2,-1,0,0,250"]) == :overdrives(0, :range)
  expect misfit_after_home(["1,1,0.1,1,250.1", "2,0,0.1,-41,250"]) == :overdrives(1, :speed)
  expect misfit_after_home(["1,1,0.1,1,250.1", "2,0,0.1,x,250"]) == :other_figure
}
