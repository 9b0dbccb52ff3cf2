// Why a rider's moves give the plain ones' answers.
part of rider

// What `part_of` returns if it doesn't wrap.
spec fn part_in(gap: Int, fraction: Int) -> Int { (gap * fraction + (1 << 30)) >> 31 }

proof fn a_part_is_exact(gap: Int, excess: Int, gain: Gain) {
  require -2 * reach <= gap <= 2 * reach, -(1 << 30) <= excess <= 1 << 30

  spec fraction = (excess * gain) >> 30
  claim -(1 << 30) <= fraction <= 1 << 30 and (excess *% Int(gain)) >> 30 == fraction
  claim part_of(gap, fraction) == part_in(gap, fraction)
  claim -reach <= part_in(gap, fraction) <= reach
}

proof fn a_span_is_exact(across: Int, up: Int, square: Int) {
  require -2 * reach <= across <= 2 * reach, -2 * reach <= up <= 2 * reach, 0 <= square <= 1 << 56
  claim across *% across -% square +% up *% up == across * across + up * up - square
  claim -(1 << 56) <= across * across + up * up - square <= 1 << 61
}

proof fn quiet_or(a: Int, b: Int) {
  require -(1 << 63) <= a < 1 << 63, -(1 << 63) <= b < 1 << 63
  claim is_quiet(a | b) == (is_quiet(a) and is_quiet(b))
}
