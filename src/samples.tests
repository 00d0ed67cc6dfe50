// Helpers that several modules' tests share.
import ./canal { Canal, Gate }
import ./field { Farmer, Field }
import ./valley { Valley }

// One junction, whose gates 0 to 2 lead to a field of yours, Mara's and Osk's, and whose gate 3
// leads to the drain. All are open, and each release is 12 units.
pub fn one_junction(wants: [Size; 3], first_mover: Farmer = :you) -> Valley {
  var gates = List.filled_by(3, field => Gate { from: 0, to: :field(field) })
  gates.push(Gate { from: 0, to: :drain })
  fields = Farmer.all.map(owner => Field { owner, crop: :rice, want: wants[Int(owner)] })
  Valley { canal: Canal.new([:left], gates, 3), fields, releases: [12; 12], first_mover }
}
