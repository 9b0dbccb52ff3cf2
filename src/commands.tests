import ./plain
import ./samples
import ./scenes
import ./tables

test "commands run on past the script by a way home, whose strain counts, but not its misses" {
  stage = Stage(samples.show(samples.bone, "at 10 strike rest"))
  pages = performance.first_pages(stage.show)
  acting = Commands(stage, pages)

  // Both strings are wound in as far as they go, which pulls the bone apart.
  wishes = List.filled(3 * 40, i32(0))
  commands = Commands(stage, pages, Plan { motors: 3, first: 111, wishes })
  expect acting.last_tick == 110 and commands.last_tick == 150
  for motor, track in commands.tracks {
    expect track.positions[..111] == acting.tracks[motor].positions
  }

  (misses, strain, _) = scenes.act_all(commands, [])
  expect misses == scenes.act_all(acting, []).0
  expect strain == plain.worst_strain(stage.show, commands.tracks) and strain.tick > 110

  var file = List<u8>()
  _ = tables.winches(commands, bytes => file.extend(bytes))
  expect file.ends_with("\n150,0,0,0,50,0,50\n")
}
