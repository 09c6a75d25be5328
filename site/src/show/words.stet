// The noises that are spelled out on the stage, and how they keep out of the way.
import math { tau }
import ../rules/pattern { Place }
import ../shape/bounds { Bounds }
import ../shape/camera { always_in_view }
import ../shape/figure { Figure }
import ../shape/vector { Vector, heading, xy }

pub data Word { text: Text, position: Vector, size: F64, tilt: F64, age: F64 = 0.0 }

// A loud word lingers.
pub fn Word.lifetime(self) -> F64 { 0.25 + @size / 60.0 }

// The loud ones are in capitals.
pub fn Word.is_loud(self) -> Bool { @size > 30.0 }

// Fonts differ, so a word is squeezed to this width if it would be any wider.
pub fn Word.width(self) -> F64 {
  F64(@text.size) * @size * (if @is_loud() { 0.64 } else { 0.5 })
}

// All that it covers at its full size, with its outline and its tilt.
pub fn Word.bounds(self) -> Bounds {
  (across, up) = (@width() / 2.0 + 0.2 * @size, 0.6 * @size)
  (cos, sin) = (@tilt.cos().abs(), @tilt.sin().abs())
  Bounds { center: @position, reach: xy(across * cos + up * sin, across * sin + up * cos) }
}

// Moves each word clear of his face, his seams and the older words. One that finds no room goes.
pub fn spread_out(words: [Word], figure: Figure) -> List<Word> {
  claim are_clear(result, figure.face())

  var taken = Place.all.map(
    place => Bounds.between(figure.on_seam(place, 0.0), figure.on_seam(place, 1.0), 12.0)
  )
  taken.push(figure.face())
  var placed = List<Word>()
  for word in words {
    invariant taken.size == placed.size + 6 and identical(taken[5], figure.face())
    invariant every i, it in placed { identical(taken[i + 6], it.bounds()) }
    invariant are_clear(placed, figure.face())

    moved = moved_clear_of(taken, word) else continue
    taken.push(moved.bounds())
    placed.push(moved)
  }

  placed
}

// The nearest places come first, and close together, so that he nudges a word along as he moves.
fn moved_clear_of(taken: [Bounds], word: Word) -> Word? {
  claim if result is some(moved) {
    every it in taken { not moved.bounds().overlaps(it) }
  }

  for ring in 0..26 {
    for turn in 0..24 {
      moved = Word {
        ..word,
        position: word.position + heading(tau * F64(turn) / 24.0) * F64(ring * ring),
      }

      bounds = moved.bounds()
      if always_in_view.contains(bounds) and not taken.any(it => bounds.overlaps(it)) {
        return moved
      }
    }
  }

  none
}

spec fn are_clear(words: [Word], face: Bounds) -> Bool {
  every i, word in words {
    not word.bounds().overlaps(face)
      and every older in 0..i { not word.bounds().overlaps(words[older].bounds()) }
  }
}
