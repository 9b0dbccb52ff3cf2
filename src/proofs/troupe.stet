// How far a joint can have got, partway through a tick in which the alarm is quiet.
part of troupe

// How far from the middle a row can be after the first `count` moves.
spec fn bound(moves: [Move], count: Int, row: Int) -> Int {
  decreases count

  if not 0 < count <= moves.size {
    return if row % 2 == 1 { rows.coasting_reach } else { units.wall }
  }

  earlier = bound(moves, count - 1, row)
  match moves[count - 1] {
    :fall(grounded, coasted) => {
      if row == coasted {
        rows.coasting_reach
      } else if row == grounded {
        units.wall
      } else {
        earlier
      }
    }
    :brace(from, to, bone) => if row == from or row == to { earlier + bone.push() } else { earlier }
    :pull(pulled, _, _, _) => if row == pulled { rows.reach } else { earlier }
  }
}

// How often a winch's string has pulled in the first `count` moves.
spec fn winds(moves: [Move], count: Int, winch: Int) -> Int {
  decreases count
  claim result >= 0

  if not 0 < count <= moves.size { return 0 }
  winds(moves, count - 1, winch)
    + if moves[count - 1] is :pull(_, wound, _, _) and wound == winch { 1 } else { 0 }
}

spec fn is_safe(moves: [Move], index: Int) -> Bool {
  require 0 <= index < moves.size

  match moves[index] {
    :fall(_, _) => true
    :brace(from, to, _) =>
      bound(moves, index, from) <= rows.reach and bound(moves, index, to) <= rows.reach
    :pull(row, winch, step, _) =>
      bound(moves, index, row) <= rows.reach and winds(moves, index, winch) == step
  }
}

spec fn are_stored(joints: [Joint]) -> Bool {
  every joint in joints { joint.is_stored() }
}

spec fn is_held(joint: Joint, moves: [Move], count: Int, row: Int, is_careful: Bool) -> Bool {
  joint.is_stored() and (is_careful or joint.is_within(bound(moves, count, row)))
}

spec fn are_held(joints: [Joint], moves: [Move], count: Int, is_careful: Bool) -> Bool {
  every row, joint in joints { is_held(joint, moves, count, row, is_careful) }
}

// Whether this is an Offset, as a row stores it.
spec fn is_offset(number: i32) -> Bool {
  number % 2 == 1 and rows.stored(-units.max_length) <= number <= rows.stored(units.max_length)
}

spec fn is_on_rail(bar: Row) -> Bool {
  every lane in 0..lanes { is_offset(bar[lane]) }
}

// A tick that has made `done` of its moves, while its motors go from one position to another.
spec data Progress {
  moves: List<Move>,
  done: Int,
  from: List<[Offset; lanes]>,
  to: List<[Offset; lanes]>,
}

spec fn is_next(move: Move, moves: [Move], done: Int) -> Bool {
  0 <= done < moves.size and move == moves[done] and is_safe(moves, done)
}

spec fn are_wound(
  windings: [Winding],
  from: [[Offset; lanes]],
  to: [[Offset; lanes]],
  moves: [Move],
  count: Int,
) -> Bool {
  from.size == windings.size + 1 and to.size == from.size and every winch, winding in windings {
    winding.is_wound(from[winch + 1], to[winch + 1], winds(moves, count, winch))
  }
}

spec fn is_riding(spots: [Spot], alarm: Int, moves: [Move], count: Int) -> Bool {
  if rider.is_quiet(alarm) {
    every row, spot in spots { spot.is_within(bound(moves, count, row)) }
  }
}
