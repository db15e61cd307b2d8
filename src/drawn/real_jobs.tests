// Generated jobs of a real size, to two decimals. The numbers are in hundredths of a millimetre.
import /src/job { Edging, Grain, Job, Part, Quantity, Setup }
import /src/measure { Mm, Shape }
import ./names { Fragments, spell }
import ./small_jobs { Few }

pub type SheetLength = Int where 180_000 <= it <= 305_000
pub type SheetWidth = Int where 90_000 <= it <= 153_000
pub type Layer = Int where 0 <= it <= 600
pub type Span = Int where 4_000 <= it <= 200_000

// Sizes that are drawn freely almost never just fit, so a `share` is the size that goes into the
// sheet that many times. It's `slack` hundredths larger, and a `trim` is a blade's width smaller.
pub type Slack = Int where -2 <= it <= 2
pub type Side = free(Span) | share(Few, Slack) | trim(Few, Slack)

pub type Amount = few(Few) | many(Quantity)

pub data RealPart {
  name: Fragments,
  length: Side,
  width: Side,
  amount: Amount,
  grain: Grain,
  edging: Edging,
}

pub type RealParts = List<RealPart> where 1 <= it.size <= 8

pub data RealJob {
  length: SheetLength,
  width: SheetWidth,
  blade: Layer,
  strip: Layer,
  parts: RealParts,
}

// The finished size of a side that lies along `room`, and has strips on these of its two ends.
fn RealJob.size_of(self, side: Side, room: Int, strips: [Bool]) -> Mm {
  cutting_size: Int = match side {
    :free(span) => span
    :share(count, slack) => (room + @blade) / count - @blade + slack
    :trim(count, slack) => (room + @blade) / count - 2 * @blade + slack
  }

  Mm.units(cutting_size + @strip * strips.count(is_covered => is_covered))
}

pub fn RealJob.job(self) -> Job {
  setup = Setup {
    sheet: Shape { length: Mm.units(@length), width: Mm.units(@width) },
    blade: Mm.units(@blade),
    strip: Mm.units(@strip),
  }

  parts = @parts.map(part => {
    RealPart { name, length, width, amount, grain, edging } = part
    (along, across): (Int, Int) = if grain is :width {
      (@width, @length)
    } else {
      (@length, @width)
    }

    finished = Shape {
      length: @size_of(length, along, [edging.first_end, edging.second_end]),
      width: @size_of(width, across, [edging.first_side, edging.second_side]),
    }

    quantity: Quantity = match amount {
      :few(count) => count
      :many(count) => count
    }

    Part { name: spell(name), finished, quantity, grain, edging }
  })

  Job.in_plywood(setup, parts)
}
