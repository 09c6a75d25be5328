// Taking hold of him, and pulling him about.
part of performance

// The pointers that have hold of him, by their ids.
pub var grips = Map<Int, Grip>()

// The handles that the player hasn't found yet.
pub var untried: List<Handle> = Handle.all

pub live aim = @now.aim(@grips.values())

fn grab(pointer: Int, point: Vector) {
  claim identical(@replay, old @replay)
  claim @fitting.suit() == old @fitting.suit()
    and identical(@fitting.strokes(), old @fitting.strokes())

  handle = handle_at(@fitting.show.figure(), point) else return
  if @grips.any((_, grip) => grip.handle == handle) { return }
  if @routine is not none { @fitting.hold(at_ease) }
  @grips[pointer] = Grip { handle, from: @fitting.show.man.pose, start: point, end: point }
}

fn move_grip(pointer: Int, point: Vector) {
  if edit @grips.get(pointer) is some(grip) {
    grip.move_to(point)
    if grip.start.distance_to(point) > 30.0 { @untried.retain(handle => handle != grip.handle) }
  }
}

pub fn note_resize() {
  claim identical(@fitting.show, old @fitting.show)

  for _, edit grip in @grips { grip.is_adrift = true }
}
