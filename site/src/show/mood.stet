// How the gentleman takes it: his face, his wobble and what he says.
import ../rules/gentleman { Gentleman }
import ../rules/pattern { Place }
import ../shape/vector { eased }

const remark_seconds = 2.6

// A remark has a negative age while he's still composing himself.
data Remark { text: Text, age: F64 }

// Something that bobs and settles.
pub data Spring { offset: F64 = 0.0, speed: F64 = 0.0 }

fn Spring.settle(edit self, push: F64, seconds: F64) {
  @speed += ((push - @offset) * 260.0 - @speed * 6.0) * seconds
  @offset += @speed * seconds
}

// Effort, shock and shame each go from 0 to 1.
pub type Mood {
  pub readonly effort: F64 = 0.0,
  pub readonly shock: F64 = 0.0,
  pub readonly shame: F64 = 0.0,
  pub readonly paunch: Spring = Spring {},
  pub readonly hat: Spring = Spring {},
  remark: Remark? = none,
}

pub fn Mood.new() -> Mood { Mood {} }

pub fn Mood.follow(edit self, man: Gentleman, seconds: F64) {
  effort = eased((man.suit.greatest_strain() - 0.55) / 0.45)
  is_exposed =
    Place.all.any(place => place.hides == :shorts and man.suit.seam(place).broken_count() >= 3)
  @effort += (effort - @effort) * 8.0 * seconds
  @shame += ((if is_exposed { 1.0 } else { 0.0 }) - @shame) * 5.0 * seconds
  @shock = max(@shock - 0.7 * seconds, 0.0)
  @paunch.settle(
    (0.016 * man.velocity.squat - 0.014 * man.velocity.bow).clamp(-0.04, 0.04),
    seconds,
  )
  @hat.settle(0.0, seconds)
  if edit @remark is some(remark) { remark.age += seconds }
}

// He comments once the snapping has stopped, since each snap starts his remark again.
pub fn Mood.startle(edit self, place: Place, turn: Int) {
  @shock = 1.0
  @paunch.speed = (@paunch.speed + 0.3).clamp(-0.7, 0.7)
  @hat.speed = 260.0
  lines = excuses_for(place)
  @remark = Remark { text: lines[turn % lines.size], age: -0.7 }
}

pub fn Mood.say(edit self, text: Str) { @remark = Remark { text, age: 0.0 } }

// What he's saying now.
pub fn Mood.words(self) -> Text? {
  remark = try @remark
  if 0.0 <= remark.age < remark_seconds { remark.text } else { none }
}

fn excuses_for(place: Place) -> [Str; 3] {
  match place {
    :back => ["That is all muscle.", "I shall write to my tailor.", "It is worn so in Paris."]
    :sleeve => ["A trifle. I have another.", "One doesn’t know one’s strength.", "Moths, I expect."]
    :waistcoat => ["It was a light luncheon.", "Was anybody hurt?", "Do keep the change."]
    :seat => ["That was the floorboards.", "Is there a draught in here?", "They were a gift."]
    :leg => ["Kindly look at the ceiling.", "Ventilation, madam.", "I heard nothing."]
  }
}
