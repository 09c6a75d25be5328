import ./pattern { all_spots }
import ./pose { AnyPose }
import ./thread { Thread }

data Snap { spot: Spot, seconds: F64 }

// Eases him into a pose over a second, holds it for three more, and lists what snapped.
fn bend(edit man: Gentleman, aim: Pose) -> List<Snap> {
  var snaps = List<Snap>()
  for tick in 0..480 {
    seconds = F64(tick) * tick_seconds
    if man.tick(aim * min(seconds, 1.0)) is some(broke) {
      snaps.push(Snap { spot: broke.spot, seconds })
    }
  }

  snaps
}

fn places_torn(take man: Gentleman, aim: Pose) -> List<Place> {
  _ = bend(edit man, aim)
  Place.all.filter(place => man.suit.seam(place).broken_count() > 0)
}

fn sewn_all_over(thread: Thread) -> Gentleman {
  var man = Gentleman {}
  for spot in all_spots() { man.suit.sew(spot, thread) }
  man
}

test "at ease, or in a polite nod, the suit holds whatever it's sewn with" {
  man = sewn_all_over(each(Thread.loose, Thread.tight, Thread.elastic))
  expect places_torn(man, each(Pose {}, Pose { bow: 0.35 })) == []
}

test "each pose tears the seams that it stretches" {
  expect places_torn(Gentleman {}, Pose { bow: 0.8 }) == [:seat]
  expect places_torn(Gentleman {}, Pose { bow: 1.0 }) == [:back, :seat]
  expect places_torn(Gentleman {}, Pose { bow: -1.0 }) == [:waistcoat]
  expect places_torn(Gentleman {}, Pose { reach: 1.0 }) == [:sleeve]
  expect places_torn(Gentleman {}, Pose { squat: 1.0 }) == [:seat, :leg]
}

test "loose stitches tick along, each beside the last, and stop partway" {
  var man = Gentleman {}
  snaps = bend(edit man, Pose { bow: 0.65 })
  expect snaps.map(snap => snap.spot.at) == [5, 4, 6, 7, 3]
  for i in 1..snaps.size { expect snaps[i].seconds - snaps[i - 1].seconds > 0.3 }
}

test "tight stitches race to the end of the seam" {
  var man = sewn_all_over(:tight)
  snaps = bend(edit man, Pose { bow: 0.85 }).filter(snap => snap.spot.place == :seat)
  expect snaps.size == 12 and snaps[11].seconds - snaps[0].seconds < 0.6
}

test "elastic saves the seat, and then the back gives" {
  var man = Gentleman {}
  for spot in Place.seat.spots() { man.suit.sew(spot, :elastic) }
  expect places_torn(man, Pose { bow: 1.0 }) == [:back]
}

test "loose thread elsewhere eases a seam, and elastic tightens it" {
  stretch_with =
    Thread.all.map(thread => cloth.stretches(sewn_all_over(thread).suit, :seat, Pose {})[5])
  expect stretch_with == [238, 298, 372]
}

test "a stitch that's barely past its limit lasts most of a second, and easing off saves it" {
  barely = Pose { bow: 0.62 }
  var man = Gentleman { pose: barely }
  for _ in 0..3 {
    for _ in 0..80 {
      expect man.tick(barely) is none and man.suit.worst() is not none
    }

    man.pose = Pose {}
    expect man.tick(Pose {}) is none
    man.pose = barely
  }

  ticks = List.filled_by(100, _ => man.tick(barely)).find_where(snapped => snapped is not none)
  expect 80 <= (ticks else 100) < 96
}

fn ticks_until_a_snap(take man: Gentleman, pose: Pose) -> Int {
  man.pose = pose
  var ticks = 1
  while man.tick(pose) is none { ticks += 1 }
  ticks
}

test "the whole suit shares that moment, so one that overtakes the worst or is newly sewn goes sooner" {
  (barely, stretch) = (Pose { bow: 0.62 }, Pose { reach: 1.0 })
  var man = Gentleman { pose: barely }
  for _ in 0..80 { expect man.tick(barely) is none }
  expect ticks_until_a_snap(man, stretch) < ticks_until_a_snap(Gentleman {}, stretch)
  man.sew(man.suit.worst() else panic("one is past its limit"), :loose)
  expect ticks_until_a_snap(man, barely) <= 16
}

test "in any series of poses, a tick breaks the worst one or nothing, and heals nothing" (
  thread: Thread,
  aims: [AnyPose; 2],
) {
  var man = sewn_all_over(thread)
  for aim in aims {
    for _ in 0..60 {
      var before = copy man.suit
      snapped = man.tick(aim.pose())?.spot
      cloth.pull(edit before, man.pose)
      expect man.suit.broken_count()
        == before.broken_count() + (if snapped is none { 0 } else { 1 })
      spot = snapped else continue
      furthest = before.seams.flat_map(seam => seam.fastenings.map(it => it.excess())).max()
      expect before.at(spot).excess() == furthest
    }
  }
}

test "a snap reports the load under which it broke, though it carries none afterwards" {
  var man = Gentleman()
  for _ in 0..240 {
    was = copy man
    broke = man.tick(Pose { reach: 1.0 }) else continue
    loaded = cloth.pulled(was.suit, man.pose).at(broke.spot)
    expect (broke.load, broke.limit, broke.thread) == (loaded.load, loaded.limit, Thread.tight)
    expect broke.load > broke.limit and man.suit.at(broke.spot).load == 0
  }

  expect man.suit.broken_count() == 10
}
