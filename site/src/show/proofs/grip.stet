// Each stage from the pointer to his bow passes on a small change as a small change.
part of grip

proof fn travel_is_gentle(grip: Grip, later: Grip, moved: F64) {
  require grip.from.bow.abs() <= 1.0, identical(later, Grip { ..grip, end: later.end })
  require is_near_the_stage(grip.start), is_near_the_stage(grip.end), is_near_the_stage(later.end)
  require moved == (later.end.x - grip.end.x).abs() + (later.end.y - grip.end.y).abs()
  claim travel_to(grip.from).abs() <= 1000.0 and 0.0 <= moved <= 5e6
  claim grip.travel().abs() <= 5e6 and later.travel().abs() <= 5e6
  claim (later.travel() - grip.travel()).abs() <= moved + 1e-7
}

proof fn bow_is_gentle(bow: F64, begun: F64, a: F64, b: F64, moved: F64) {
  require bow.abs() <= 1.0, begun.abs() <= 1000.0, a.abs() <= 5e6, b.abs() <= 5e6
  require 0.0 <= moved <= 5e6, (b - a).abs() <= moved + 1e-7

  spec first = bow + (bow_after(begun + a) - bow_after(begun))
  spec second = bow + (bow_after(begun + b) - bow_after(begun))
  claim (second - first).abs() <= moved / 100.0 + 1e-7
  claim first.abs() <= 1e7 and second.abs() <= 1e7

  prove (bow_after(begun + b) - bow_after(begun + a)).abs() <= moved / 105.0 + 1e-8
  shift_is_gentle(bow, bow_after(begun), bow_after(begun + a), bow_after(begun + b), moved)
}

proof fn shift_is_gentle(bow: F64, base: F64, a: F64, b: F64, moved: F64) {
  require bow.abs() <= 1.0, base.abs() <= 1e6, a.abs() <= 1e6, b.abs() <= 1e6
  require 0.0 <= moved <= 5e6, (b - a).abs() <= moved / 105.0 + 1e-8
  claim ((bow + (b - base)) - (bow + (a - base))).abs() <= moved / 100.0 + 1e-7
  claim (bow + (a - base)).abs() <= 1e7 and (bow + (b - base)).abs() <= 1e7
}

proof fn clamp_is_gentle(a: F64, b: F64, moved: F64) {
  require a.abs() <= 1e7, b.abs() <= 1e7
  require 0.0 <= moved <= 5e6, (b - a).abs() <= moved / 100.0 + 1e-7
  claim (b.clamp(-1.0, 1.0) - a.clamp(-1.0, 1.0)).abs() <= moved / 100.0 + 1e-6
}
