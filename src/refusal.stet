// Why a request wasn't carried out.
import ./units { max_time }

// The word that a program can act on. README.md explains each.
pub type Code =
  | bad_request
  | exists
  | unknown
  | out_of_step
  | circular_wait
  | ended
  | no_levels
  | absent
  | in_use
  | limit

// The reason is a sentence for the person who reads the model's log.
pub data Refusal { code: Code, reason: Text }

pub fn Refusal.new(code: Code, take reason: Text) -> Refusal { Refusal { code, reason } }

pub fn beyond_time_limit() -> Refusal {
  Refusal(:limit, "a run can last {max_time / 1000} seconds at most")
}
