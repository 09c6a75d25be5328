import ../rules/pose { AnyPose, Pose }
import ./routine { Routine }
import ./show { Show }

// Plays on, checking the words at each tick, and lists the loud ones as they appear.
fn watch(edit show: Show, ticks: Int) -> List<Text> {
  var seen = List<Text>()
  for _ in 0..ticks {
    show.tick()
    for i, word in show.fuss.words {
      expect always_in_view.contains(word.bounds())
        and not word.bounds().overlaps(show.figure().face())
      expect not show.fuss.words[..i].any(older => older.bounds().overlaps(word.bounds()))
      if word.is_loud() and word.age < 0.01 { seen.push(word.text) }
    }
  }

  seen
}

test "as he hails a cab, there's room for every word" {
  var show = Show()
  show.perform(:cab)
  expect watch(edit show, 720) == ["RRRRIP!", "POP!", "PTOO!", "PING!", "POP!", "PTOO!"]
}

test "in every routine, the words keep off his face and off each other" {
  var show = Show()
  show.perform(each(Routine.duchess, Routine.sixpence, Routine.exercises))
  expect watch(edit show, 1100).has("RRRRIP!")
}

test "they do so however he's flung about" (aims: [AnyPose; 4]) {
  var show = Show()
  for aim in aims {
    show.hold(aim.pose())
    _ = watch(edit show, 80)
  }
}

test "a word that's made on top of a seam moves off it" {
  (figure, place) = (Figure(Pose {}), Place.all[each(0..5)])
  word = Word { text: "tik", position: figure.on_seam(place, 0.5), size: 24.0, tilt: 0.0 }
  [moved] = spread_out([word], figure) else panic("there's room for it")
  for spot in place.spots() {
    expect not moved.bounds()
      .contains(Bounds { center: figure.position_of(spot), reach: Vector {} })
  }
}

test "a word that's in nobody's way stays put, and the newest give way in a crowd" {
  word = Word { text: "RRRRIP!", position: xy(230.0, -100.0), size: 54.0, tilt: 0.0 }
  crowd = spread_out(List.filled(40, word), Figure(Pose {}))
  expect crowd[0] == word and 4 < crowd.size < 40
}
