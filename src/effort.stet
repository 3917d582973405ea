// How hard the searches of joined tables try. They count their work and don't time it, so the same
// files always get the same stars. A change to any number here can move stars.
//
// For each small count, joint_hiding.stet asks these in turn, as far as it needs to:
// 1. trades.stet, if sums cross. It's limited for each start, and no star's search affects another.
// 2. chains.stet, if no trade keeps the overall Total rows. It has a Finder for each category.
// 3. The group's own Finder, from moves.stet, to improve on their offer or to do without one.
//
// A Finder's search is a series of ever wider passes. The caller gives the greatest width, each
// pass has its own allowance of work, and the Finder's reserve limits the wide passes of all its
// searches together. So a release with few small counts is searched widely, and in one with
// thousands, most of them get only the narrow passes.

// A trade's start is tried until it has made this many drafts, or the second number once some trade
// has been found. From then on, only a few starts are tried for each batch of partner schools.
pub const drafts_to_find = 200
pub const drafts_to_improve = 16
pub const starts_to_improve = 3
pub const partners_at_once = 16

// A pass's width is how many drafts it keeps at each step.
pub const first_width = 4
pub const widening = 4

// The greatest widths: for a chain, for most searches, and for showing that a star is safe already.
pub const chain_width = 64
pub const usual_width = 256
pub const proving_width = 4096

// How many steps a draft may try, if `ahead` others are more promising. A column may have thousands
// of cells, so the best drafts get to try the most.
pub fn steps_allowed(width: Int, ahead: Size) -> Int { 8 + 4 * width / (ahead + 1) }

// Work is counted in the shifts and gaps of the drafts that a pass makes. A million takes about a
// fiftieth of a second.
pub fn work_allowed(width: Int) -> Int { 50_000 + 2000 * width }

// A move through dozens of tables is too long for that allowance. So before the last resort, one
// more pass of the first width gets this one.
pub const last_try_work = 5_000_000

// Each search's work is taken from the reserve, and then a little is put back.
pub const first_reserve = 100_000_000
pub const reserve_per_search = 5000

// Passes of up to this width are made even if the reserve has run out.
pub const assured_width = 16

// Below this reserve, an offer is only improved on if it would cost an overall Total row.
pub const reserve_for_overall_rows = first_reserve / 2
