import ./helpers { controls, replay_of, shown }

test "a setup has only one direction" {
  first = each("backsight 2 0-00-00", "correct A azimuth 0-00-00 0-00-00")
  expect replay_of(controls + "setup A on 1\n{first}\nbacksight 2 0-00-00") fails Mistake {
    line: 5,
    message: "this setup already has a reference direction; correct it, or begin a new setup",
  }
}

test "a correction that's refused, or is for another setup, doesn't count as that direction" {
  correction = each("correct A backsight 2 0-00-00", "correct B backsight 99 0-00-00")
  text = "setup A on 1\nsetup B on 1\n{correction}\nbacksight 2 0-00-00\nshot 3 0-00-00 90-00-00 5"
  expect shown(replay_of(controls + text).survey.position(3)) == "1005.000 1000.000 ?"
}
