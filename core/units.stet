// The units that the parts of the library share.
//
// A frame is one sample for each channel. Sound is analyzed in hops of about 10 ms, so everything
// after the filters works alike at any sample rate. A tick is a small fraction of a hop.

pub const hops_per_second = 100
pub const ticks_per_hop = 256

pub const min_period = 20 * ticks_per_hop   // 300 beats a minute
pub const max_period = 204 * ticks_per_hop  // 30 beats a minute, even if a hop is a little short

// The time from one beat to the next, in ticks.
pub type Period = Int where min_period <= it <= max_period
