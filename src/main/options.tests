import server/scenarios
import ../samples

test "an option that's given twice is named, and no file changes" with scenarios {
  with_tool(() => {
    make_moving_clips()
    for (options, name) in [
      ("-n 0 --recordings words --only puriy --only sayariy", "--only"),
      ("--only sayariy -n 0 --only=sayariy", "--only"),
      ("-n 0 -o other", "--out"),
      ("-n 0 -r words --recordings words", "--recordings"),
      ("--rehearsals 1 -n0", "--rehearsals"),
    ] {
      expect run_tool(samples.bone, moving_clips, options)
        == refusal(2, "{name} was given twice (see --help)")
    }
  })
}
