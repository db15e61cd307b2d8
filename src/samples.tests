// Jobs that several modules' tests use.
import ./job { Edging, Grain, Job, Part, Quantity, Setup }
import ./measure { Length, Shape }

pub const all_edges = Edging {
  first_side: true,
  second_side: true,
  first_end: true,
  second_end: true,
}

pub fn plain_part(
  length: Length,
  width: Length,
  quantity: Quantity = 1,
  grain: Grain = :length,
) -> Part {
  Part { finished: Shape { length, width }, quantity, grain }
}

// The sheets are 2440 × 1220, the blade is 3.2 wide and the strips are 1 thick.
pub fn job_of(take parts: List<Part>) -> Job { Job { setup: Setup {}, parts } }
