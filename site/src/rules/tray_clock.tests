import ../saves

test "a clock is for its own negative and no other, whatever the frame and the piece" {
  subject = Scene.all[each(0..5)]
  var work = Course()
  for frame in 1..=3 {
    for place in 0..2 {
      name = name_in(work, subject)
      expect name == "{subject.name}/{frame}/{place}"
      expect Scene.all.filter(other => is_for(name, other)) == [subject]
      saves.perform_all(edit work, subject, saves.hung(:sheet))
    }

    saves.start_again(edit work, subject)
  }
}
