// The sewings that Undo can take back.
import ../rules/sewing { Sewing }

const sewings_kept = 20

// The latest comes last.
pub type History { pub readonly sewings: List<Sewing> }

pub fn History.new() -> History { History { sewings: [] } }

pub fn History.add(edit self, sewing: Sewing) {
  if not sewing.counts() { return }
  if @sewings.size == sewings_kept { @sewings.remove(0) }
  @sewings.push(sewing)
}

pub fn History.take_latest(edit self) -> Sewing? { @sewings.pop() }
