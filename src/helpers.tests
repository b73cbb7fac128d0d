import ./dike { Boundary, Stretch }
import ./model { Model }
import ./units { Position, StepLength }

// Cells with no gaps between them, given by their edges.
pub fn boundary(edges: [Position]) -> Boundary {
  cells = List.filled_by(edges.size - 1, i => Stretch { from: edges[i], to: edges[i + 1] })
  Boundary(cells) catch _ { panic("the edges are in order") }
}

pub fn model(name: Str, step_length: StepLength, edges: [Position]) -> Model {
  Model { name, step_length, boundary: Frozen.of(boundary(edges)) }
}
