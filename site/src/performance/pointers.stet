// What a pointer on the stage does, which is to pull him or to make a stroke of the needle.
part of performance

pub type Tool = hand | needle

pub var tool = Tool.hand

pub fn pick_up(chosen: Tool) {
  claim identical(@fitting.show, old @fitting.show) and identical(@replay, old @replay)

  let_go_of_everything()
  @tool = chosen
}

pub fn press(pointer: Int, point: Vector) {
  spec passed = old @fitting.spots_on_the_way(pointer, point)
  claim if old @tool == :hand {
    @fitting.suit() == old @fitting.suit() and identical(@fitting.strokes(), old @fitting.strokes())
  }

  claim if old @tool == :needle and old @replay is none {
    sewn_just_at(old @fitting.suit(), @fitting.suit(), passed, old @thread)
  }

  // A press only closes a replay, since it wasn't aimed at the real suit.
  claim @replay is none
  claim if old @replay is not none {
    identical(@fitting.show, old @fitting.show)
      and identical(@grips, old @grips)
      and identical(@fitting.strokes(), old @fitting.strokes())
  }

  if @replay is not none { return close_replay() }
  match @tool {
    :hand => grab(pointer, point)
    :needle => @fitting.sew_to(pointer, point, @thread)
  }
}

pub fn drag(pointer: Int, point: Vector) {
  spec passed = old @fitting.spots_on_the_way(pointer, point)
  claim if old @fitting.strokes().has(pointer) {
    sewn_just_at(old @fitting.suit(), @fitting.suit(), passed, old @thread)
  } else {
    identical(@fitting.show, old @fitting.show)
      and identical(@fitting.strokes(), old @fitting.strokes())
  }

  if @fitting.strokes().has(pointer) { @fitting.sew_to(pointer, point, @thread) }
  move_grip(pointer, point)
}

pub fn let_go(pointer: Int) {
  claim identical(@fitting.show, old @fitting.show)
  claim not @grips.has(pointer) and not @fitting.strokes().has(pointer)
  claim if old @fitting.strokes().get(pointer) is some(stroke) {
    identical(@fitting.history().sewings, (old @fitting).history().followed_by([stroke.sewing]))
  } else {
    identical(@fitting.history(), old @fitting.history())
  }

  @grips.swap_remove(pointer)
  @fitting.end_stroke(pointer)
}

pub fn let_go_of_everything() {
  claim identical(@fitting.show, old @fitting.show)
  claim @grips.is_empty() and @fitting.strokes().is_empty()
  claim identical(@fitting.history().sewings, (old @fitting).undoable.sewings())

  @grips = Map()
  @fitting.end_strokes()
}
