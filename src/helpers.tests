import ./dike { Boundary, Stretch }
import ./units { Position }

// Cells with no gaps between them, given by their edges.
pub fn boundary(edges: [Position]) -> Boundary {
  cells = List.filled_by(edges.size - 1, i => Stretch { from: edges[i], to: edges[i + 1] })
  Boundary(cells) catch _ { panic("the edges are in order") }
}
