// The most that one account may store. The messages of the 409s, in src/state.stet and
// src/releases.stet, spell these numbers out, and so does README.md.

pub const batches = 100_000_000
pub const servers = 1_000_000
pub const hit_markers = 100_000
pub const roles = 100

// The releases' periods and the roles' each have this much room. A day's are in one row, which each
// batch for that day rewrites.
pub const periods = 500_000
pub const periods_in_a_day = 20_000

pub const releases = 10_000
pub const listed_markers = 2_000_000  // A marker counts once for each release that has it.
pub const different_markers = 100_000

// Past this one nothing is refused, but every marker without a hit is doubtful.
pub const doubtful_names = 100_000
