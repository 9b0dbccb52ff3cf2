import ./samples

test "each joint has its moves in the plain order" (is_wild: Bool) {
  shape = figure.parse(samples.any_figure(is_wild))
  (plain, listed) = (plain_order(shape), of(shape))
  expect listed.size == plain.size
  for joint in 0..shape.joints.size {
    expect listed.filter(move => move.action.joints(shape).has(joint))
      == plain.filter(move => move.action.joints(shape).has(joint))
  }
}
