// The steps by which fraying adds up to a snap.
part of gentleman

proof fn frays_until_a_snap(men: [Gentleman], from: Int, ticks: Int) {
  require is_a_strained_series(men), 0 <= from, 0 <= ticks <= 100, from + ticks < men.size

  spec snaps = men[from + ticks].suit.broken_count() - men[from].suit.broken_count()
  claim snaps > 0 or (snaps == 0 and men[from + ticks].fray >= F64(ticks) * 0.01)

  if ticks > 0 {
    frays_until_a_snap(men, from, ticks - 1)
    prove wears_on(men[from + ticks - 1], men[from + ticks])
    a_hundredth_more(men[from + ticks - 1].fray, men[from + ticks].fray, ticks)
  }
}

proof fn a_hundredth_more(was: F64, now: F64, ticks: Int) {
  require 0.0 <= was < 1.0, 0.0 <= now < 1.0, 1 <= ticks <= 100
  claim if was >= F64(ticks - 1) * 0.01 and now >= was + 0.0101 { now >= F64(ticks) * 0.01 }
}

proof fn snaps_add_up(men: [Gentleman], hundreds: Int) {
  require is_a_strained_series(men), 0 <= hundreds, 100 * hundreds < men.size
  claim men[100 * hundreds].suit.broken_count() >= hundreds

  if hundreds > 0 {
    snaps_add_up(men, hundreds - 1)
    something_soon_snaps(men, 100 * (hundreds - 1))
  }
}
