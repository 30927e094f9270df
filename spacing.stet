// How far apart a setting's values are, once a revision may have left its steps uneven.
//
// Distances are counted in the steps that the setting was first declared with.

// Revisions that keep stretching a setting would otherwise overflow. A list that fits in memory
// doesn't get this far in steps of 1.
const max_place = 1e9

pub type Place = F64 where -max_place <= it <= max_place

// Where each of a setting's values stands, from the easiest to the hardest.
pub type Places = List<Place> where it.size >= 2 and it.is_sorted()
