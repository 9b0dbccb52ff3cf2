# Notes

## Open questions
SPEC.md is a short brief. These are the readings that the program takes, for the owner to confirm.
- **Does the bar tilt?** It's taken only to travel left and right, with each winch fixed to it.
- **What is the measured error?** The root mean square of the distance between each posed joint and
  its place in the pose. Each joint of each pose counts once, however long the pose is held.
- **How long is a tick?** A hundredth of a second.
- **Who speaks the words?** The program lists the cues, and lays the project's recordings out on
  one soundtrack. It doesn't drive motors or play sound itself.

## Rules that must always hold
1. A string only pulls. It never pushes a joint away, and a slack one does nothing.
2. No winch turns faster than its speed, and neither does the bar.
3. No string gets shorter or longer than its winch allows, and the bar stays on its rail.
4. Rehearsing never makes the show worse: a revision is kept only if its measured error is lower.
5. Each word begins on its exact cue tick, however late the puppet is, and is heard whole.
6. The frames and the errors that I'm given are what the winch steps that I'm given produce.
