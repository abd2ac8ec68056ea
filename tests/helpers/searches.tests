// Searches that are smaller than the default one. A test that needs another starts from one of
// these.
import demand { Options }

pub const races_of_two = Options { race_depth: 2, random_races: 20 }
pub const races_of_one = Options { race_depth: 1, random_races: 5 }
pub const no_races = Options { race_depth: 0, random_races: 0 }
pub const no_races_or_reach = Options { ..no_races, demand_reach: 0 }
