// The numbers of haplotypes at which the package begins to act differently.

// A few bytes can ask a reader for gigabytes, so there's a limit even if the caller sets none.
pub const default_max_haplotypes = 10_000_000

// From this many rows on, packing and unpacking each keep groups of relatives (run_finder.stet and
// restorer.stet). With fewer, that would cost more than it saves. It only affects the speed.
pub const usual_min_grouped = 4096
