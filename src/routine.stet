// Lists the moves that make up a tick, in an order that keeps the processor busy.
//
// A move's result takes far longer to arrive than the move takes to start, and most bones share a
// joint with the bone before them. So moves of other joints, even from the next Verlet step, are
// put in between. Each joint still has its moves in the plain order, so it ends in the same place.
import ./figure { Figure }
import ./forces { steps_per_tick }

// `step` counts the Verlet steps of a tick from 0. The first step's coasting isn't listed, and nor
// is the last step's grounding.
pub data Move { step: Size, action: Action }

pub type Action =
  | fall(joint: Size)  // ground a joint to end the step before, and then let it coast
  | brace(bone: Size)
  | pull(winch: Size)

// Roughly how many cycles an action keeps the processor busy, and how many pass before its result.
fn Action.cycles(self) -> (Int, Int) {
  match self {
    :fall(_) => (4, 20)
    :brace(_) => (18, 52)
    :pull(_) => (14, 48)
  }
}

fn Action.joints(self, shape: Figure) -> List<Size> {
  match self {
    :fall(joint) => [joint]
    :brace(bone) => [shape.bones[bone].from, shape.bones[bone].to]
    :pull(winch) => [shape.winches[winch].joint]
  }
}

fn plain_order(shape: Figure) -> List<Move> {
  var moves = List<Move>()
  for step in 0..steps_per_tick {
    if step > 0 {
      for joint in 0..shape.joints.size { moves.push(Move { step, action: :fall(joint) }) }
    }

    for bone in 0..shape.bones.size { moves.push(Move { step, action: :brace(bone) }) }
    for winch in 0..shape.winches.size { moves.push(Move { step, action: :pull(winch) }) }
  }

  moves
}

// `followers` are the next moves of this one's joints, and `urgency` is the longest wait that it
// leads to. `awaited` counts the moves before it that aren't listed yet.
data Slot { followers: List<Size> = [], urgency: Int = 0, awaited: Int = 0, ready_at: Int = 0 }

fn slots_for(moves: [Move], shape: Figure) -> List<Slot> {
  var slots = List.filled(moves.size, Slot {})
  var next_move = List<Size?>.filled(shape.joints.size, none)
  for index, move in reverse moves {
    for joint in move.action.joints(shape) {
      if next_move[joint] is some(follower) {
        slots[index].followers.push(follower)
        slots[index].urgency = max(slots[index].urgency, slots[follower].urgency)
        slots[follower].awaited += 1
      }

      next_move[joint] = index
    }

    slots[index].urgency += move.action.cycles().1
  }

  slots
}

// Always lists the most urgent of the moves whose joints would be ready.
pub fn of(shape: Figure) -> List<Move> {
  moves = plain_order(shape)
  var slots = slots_for(moves, shape), listed = List<Move>(), now = 0
  var waiting = Heap<(Int, Size)>(), ready = Heap<(Int, Size)>()
  for index, slot in slots {
    if slot.awaited == 0 { waiting.push((0, index), (a, b) => a < b) }
  }

  for _ in 0..moves.size {
    while waiting.peek() is some((ready_at, index)) and (ready_at <= now or ready.is_empty()) {
      now = max(now, ready_at)
      ready.push((-slots[index].urgency, index), (a, b) => a < b)
      waiting.pop((a, b) => a < b)
    }

    (_, chosen) = ready.pop((a, b) => a < b) else panic("the first unlisted move awaits nothing")
    (busy, delay) = moves[chosen].action.cycles()
    for follower in copy slots[chosen].followers {
      edit slot = slots[follower]
      slot.ready_at = max(slot.ready_at, now + delay)
      slot.awaited -= 1
      if slot.awaited == 0 { waiting.push((slot.ready_at, follower), (a, b) => a < b) }
    }

    listed.push(moves[chosen])
    now += busy
  }

  listed
}
