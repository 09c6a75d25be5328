// The steps by which fraying adds up to a snap.
part of gentleman

proof fn frays_until_a_snap(men: [Gentleman], from: Int, ticks: Int) {
  require is_a_strained_series(men), 0 <= from, 0 <= ticks <= 100, from + ticks < men.size

  spec snaps = men[from + ticks].suit.broken_count() - men[from].suit.broken_count()
  claim snaps > 0 or (snaps == 0 and men[from + ticks].fray >= F64(ticks) * 0.01)

  if ticks > 0 { frays_until_a_snap(men, from, ticks - 1) }
}

proof fn snaps_add_up(men: [Gentleman], hundreds: Int) {
  require is_a_strained_series(men), 0 <= hundreds, 100 * hundreds < men.size
  claim men[100 * hundreds].suit.broken_count() >= hundreds

  if hundreds > 0 {
    snaps_add_up(men, hundreds - 1)
    something_soon_snaps(men, 100 * (hundreds - 1))
  }
}
