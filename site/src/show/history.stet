// The sewings that Undo can take back.
import ../rules/sewing { Sewing }

const sewings_kept = 20

// The latest comes last.
pub type History { pub readonly sewings: List<Sewing> }
  claim @sewings.size <= 20 and every sewing in @sewings { sewing.counts() }

pub fn History.new() -> History { History { sewings: [] } }

pub fn History.add(edit self, later: [Sewing]) {
  claim identical(@sewings, (old self).followed_by(later))

  @sewings += later.filter(sewing => sewing.counts())
  if @sewings.size > sewings_kept { @sewings.remove_range(0, @sewings.size - sewings_kept) }
}

pub fn History.take_latest(edit self) -> Sewing? { @sewings.pop() }

// The latest twenty that count, once these have been made too.
pub spec fn History.followed_by(self, later: [Sewing]) -> [Sewing] {
  opaque

  all = @sewings + later.filter(sewing => sewing.counts())
  all[max(all.size - 20, 0)..]
}
