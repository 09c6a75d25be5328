import ../rules/thread { Thread }

// Something that can be heard. A snap's `count` is its place in its run.
pub type Cue = creak(strain: F64) | snap(thread: Thread, count: Int) | pop | clink | gong | stitch
