// Where each part of a canal goes on the board. The canal has to be a tree, as generated ones are.
import ./canal { Canal }

pub const plot_width = 7
pub const plots_row = 11
const top_junction_row = 2
const rows_per_level = 3

pub data Point { column: Int, row: Int }

// A junction's point is its arrow, and a gate's is its letter. A plot lies straight below its gate.
pub data Layout { junctions: List<Point>, gates: List<Point> }

pub fn Layout.new(canal: Canal) -> Layout {
  unplaced = Point { column: 0, row: 0 }
  var layout = Layout {
    junctions: List.filled(canal.junctions.size, unplaced),
    gates: List.filled(canal.gates.size, unplaced),
  }

  var plots = 0
  _ = layout.place(canal, 0, top_junction_row, edit plots)
  layout
}

// Places a junction and all that's below it, to the right of the `plots` that are already placed.
// Returns the junction's column.
fn Layout.place(edit self, canal: Canal, junction: Size, row: Int, edit plots: Int) -> Int {
  var columns = List<Int>()
  for gate in canal.gates_of(junction) {
    column = if canal.gates[gate].to is :junction(next) {
      @place(canal, next, row + rows_per_level, edit plots)
    } else {
      plots += 1
      (plots - 1) * (plot_width + 1) + plot_width / 2
    }

    @gates[gate] = Point { column, row: row + 1 }
    columns.push(column)
  }

  // This is above the middle gate, or halfway between the middle two.
  column = (columns[(columns.size - 1) / 2] + columns[columns.size / 2]) / 2
  @junctions[junction] = Point { column, row }
  column
}
