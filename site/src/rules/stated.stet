// The moments of the year as the claims state them, in ticks of a sixtieth of a second. The code
// has its own in seasons.stet and never reads these, so that a slip there can't change a rule too.
pub const bees_wake = 90
pub const summer_begins = 3000
pub const autumn_begins = 3540
pub const year_ends = 5640
