// Where a clip ends, in its plain form, which watches.stet has to match exactly. It looks ahead
// afresh at every tick, and has its own numbers.
import ./motor { Track }
import ./plan { Show }
import ./puppets { Puppet }

// A clip's last tick, or none if it doesn't get home in time. The motors stay where they are once
// the commands run out.
pub fn end_of_clip(show: Show, commands: [Track], words_end: Size) -> Size? {
  held = commands.map(track => {
    var longer = copy track
    for _ in 0..words_end + 3000 { longer.follow(longer.grains(longer.positions.size - 1)) }
    longer
  })

  first = puppets.settled(show.figure)
  earliest = max(show.script.last_tick, words_end)
  var puppet = copy first, at_home: List<Bool> = [true]
  for tick in 1..=earliest + 3000 {
    puppet.tick(held.map(track => track.grains(tick)))
    at_home.push(
      held.all(track => track.positions[tick] == track.positions[0])
        and is_near(show, first, puppet)
    )

    if tick < earliest or at_home.last_items(50).has(false) { continue }
    if stays_near(show, first, puppet) { return tick }
  }

  none
}

fn is_near(show: Show, first: Puppet, puppet: Puppet) -> Bool {
  for joint, place in puppet.joints {
    if first.place(joint).squared_distance(place) > show.figure.home_limit.pow(2) { return false }
  }

  true
}

fn stays_near(show: Show, first: Puppet, take puppet: Puppet) -> Bool {
  still = copy puppet.motors
  for _ in 0..300 {
    puppet.tick(still)
    if not is_near(show, first, puppet) { return false }
  }

  true
}
