import ../rules/pattern { Place, all_spots }
import ../rules/pose { Pose }
import ../rules/thread { Thread }
import ./show { Show }

type Number = Int where 0 <= it < 12

// Part of a stroke, down a seam from its top. The player may choose another thread between parts.
data Pass { place: Place, last: Number, thread: Thread }

type Move = stroke(Pass, Pass) | mend(Thread) | rip | undo

fn threads_of(show: Show) -> List<Thread> { all_spots().map(spot => show.man.suit.at(spot).thread) }

fn holding_in(show: Show) -> List<Bool> {
  all_spots().map(spot => show.man.suit.at(spot).is_holding())
}

fn Move.make(self, edit show: Show) -> Sewing {
  var sewing = Sewing {}
  match self {
    :stroke(first, second) => for Pass { place, last, thread } in [first, second] {
      was = copy show.man.suit
      show.sew(place.spots()[..=last % place.count], thread)
      sewing.extend(was, show.man.suit)
    }
    :mend(thread) => {
      was = copy show.man.suit
      show.mend(thread)
      sewing = Sewing.between(was, show.man.suit)
    }
    :rip => for _ in 0..80 { show.tick(pulled: Pose { bow: 1.0, reach: 1.0 }) }
    :undo => {}
  }

  sewing
}

// The model keeps every thread of the suit as it was before each sewing.
test "in any play, undoing goes back through the threads of the latest twenty sewings" (
  moves: List<Move>,
  is_nearly_full: Bool,
) {
  var show = Show(), history = History(), model = List<List<Thread>>()
  opening = List.filled_by(if is_nearly_full { 19 } else { 0 }, turn => {
    pass = Pass { place: :leg, last: 9, thread: Thread.all[turn % 3] }
    Move.stroke(pass, pass)
  })

  for move in opening + moves + List.filled(21, Move.undo) {
    was = copy show
    if move == :undo {
      expect history.sewings.is_empty() == model.is_empty()
      if history.take_latest() is some(sewing) { show.undo(sewing) }
      expect threads_of(show) == (model.pop() else threads_of(was))
      expect holding_in(show) == holding_in(was) and show.incidents == was.incidents
    } else {
      history.add([move.make(edit show)])
      if threads_of(show) != threads_of(was) { model.push(threads_of(was)) }
      if model.size > 20 { model.remove(0) }
    }
  }
}

test "a stroke that puts its own stitches back as they were doesn't count" {
  var show = Show(), history = History()
  there = Pass { place: :leg, last: 5, thread: :elastic }
  history.add([Move.stroke(there, Pass { ..there, thread: :tight }).make(edit show)])
  expect history.take_latest() is none
}
