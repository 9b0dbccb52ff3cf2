// Acts a show out with one puppet from start to end, and measures it in the plainest way. The real
// code, which measures scenes side by side, has to match this exactly. The two share the puppet and
// the motors, but none of the measuring.
import ./measure { Miss }
import ./motor { Track }
import ./plan { Plan, Show }
import ./puppets { Puppet }
import ./strains { Strain }
import ./units { Point }

pub fn tracks(show: Show, plan: Plan) -> List<Track> {
  var found = show.figure.motors().map(motor => Track(motor))
  plan.command(edit found, plan.end())
  found
}

// Calls `watch` with one puppet at each tick of the commands.
pub fn act<E>(show: Show, commands: [Track], watch: fn(Size, Puppet) fails E) {
  var puppet = puppets.settled(show.figure)
  watch(0, puppet)
  for tick in 1..commands[0].positions.size {
    puppet.tick(commands.map(track => track.grains(tick)))
    watch(tick, puppet)
  }
}

pub fn misses(show: Show, commands: [Track]) -> List<List<Miss>> {
  var frames = List<List<Point>>()
  act(show, commands, (_, puppet) => frames.push(puppet.joints))
  show.script.strikes.map(strike => strike.marks.map(mark => {
    places = frames[strike.first..strike.last + 1].map(frame => frame[mark.joint])
    x = places.sum(place => Int(place.x)) / places.size
    y = places.sum(place => Int(place.y)) / places.size
    squares = places.sum(place => i128(place.squared_distance(mark.place)))
    Miss { reached: Point { x: i32(x), y: i32(y) }, squared_distance: Int(squares / places.size) }
  }))
}

pub fn measured_error(show: Show, commands: [Track]) -> Int {
  all = misses(show, commands).flat_map(marks => marks)
  Int(all.sum(miss => i128(miss.squared_distance)) / all.size).isqrt()
}

pub fn error(show: Show, plan: Plan) -> Int { measured_error(show, tracks(show, plan)) }

// On a tie, it's the first tick's, and then the first part's, with the bones before the strings.
pub fn worst_strain(show: Show, commands: [Track]) -> Strain {
  var worst = Strain {}
  act(show, commands, (tick, puppet) => {
    for index, bone in show.figure.bones {
      amount = (puppet.place(bone.from).distance(puppet.place(bone.to)) - bone.length).abs()
      if amount > worst.amount { worst = Strain { amount, tick, part: :bone(index) } }
    }

    for index in 0..show.figure.winches.size {
      amount = -puppet.slack(index)
      if amount > worst.amount { worst = Strain { amount, tick, part: :string(index) } }
    }
  })

  worst
}

// Every joint's place at every fourth tick.
pub fn stills(show: Show, commands: [Track]) -> List<Point> {
  var found = List<Point>()
  act(show, commands, (tick, puppet) => {
    if tick % 4 == 0 { found.extend(puppet.joints) }
  })

  found
}
