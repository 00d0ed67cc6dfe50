// All that's fixed before a game begins.
import ./canal { Canal }
import ./field { Farmer, Field }

pub const release_count = 12

// There have to be two gates, or the ban on reversing a move would leave nothing to do.
pub data Valley {
  canal: Canal,
  fields: List<Field>,
  releases: [Size; release_count],
  first_mover: Farmer,
} where fields.size == canal.field_count, canal.gates.size >= 2
