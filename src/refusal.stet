// Why a request wasn't carried out.

// The word that a program can act on. README.md explains each.
pub type Code =
  | bad_request
  | exists
  | unknown
  | out_of_step
  | circular_wait
  | ended
  | absent
  | in_use
  | limit

// The reason is a sentence for the person who reads the model's log.
pub data Refusal { code: Code, reason: Text }

pub fn Refusal.new(code: Code, take reason: Text) -> Refusal { Refusal { code, reason } }
