// A parallel loop counts as allocating, so code that mustn't allocate is built without any. A
// function's `threads` parameter says which way it's built.

pub const one_thread = 0
pub const all_threads = 1

// For a transform of fewer rows than this, other threads cost more than they save.
pub const least_threaded_rows = 64
