// The attempt at "Stuffing, No Shorts", which is to rip the whole back while the trousers hold.
import ../rules/pattern { Place }
import ../rules/suit { Suit }

// It's clean from the first snap in a whole back until the trousers tear, and idle otherwise.
// Mending the whole back needn't reset it, since the next snap there begins afresh.
pub type Attempt = idle | clean | won

// Only a snap moves it on. `suit` is as the snap in `place` left it.
pub fn Attempt.after_snap(self, place: Place, suit: Suit) -> Attempt {
  if self == :won { return :won }
  if suit.seam(:seat).broken_count() + suit.seam(:leg).broken_count() > 0 { return :idle }
  if place != :back { return self }

  broken = suit.seam(:back).broken_count()
  if broken == 1 { return :clean }
  if broken == Place.back.count and self == :clean { :won } else { self }
}
