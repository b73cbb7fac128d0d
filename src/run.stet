// One run: two models that exchange water.
import ./model { Model }
import ./refusal { Refusal }

// Says which of a run's models is meant, by the order in which they joined.
pub type Side = Int where 0 <= it <= 1

pub type Run { models: List<Model> = [] } where models.size <= 2

pub fn Run.new() -> Run { Run {} }

pub fn Run.join(edit self, take model: Model) -> Side {
  if @models.any(other => other.name == model.name) {
    fail Refusal(:exists, "{model.name} has already joined this run")
  }

  if @models.size == 2 { fail Refusal(:exists, "this run already has two models") }
  @models.push(model)
  @models.size - 1
}
