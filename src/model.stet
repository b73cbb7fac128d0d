import ./dike { Boundary }
import ./units { StepLength }

// What a model declares when it joins.
pub data Model { name: Text, step_length: StepLength, boundary: Frozen<Boundary> }
