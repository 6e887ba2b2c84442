// Stand-ins for the caller who supplies a stream's bytes.

// A failure of the caller's own.
pub data Unplugged {}
