// Whether a product or a conversion may use several threads. A function that can work either way
// has a generic parameter, `threads`, which is one of these.

// The function is built without a parallel loop, so it never allocates.
pub const this_thread = 0

// An idle core can take over some of its work.
pub const any_threads = 1
