// Generated jobs whose parts are a few millimetres in size, as is their sheet. That makes exact
// fits, slivers and parts that are too large common.
import /src/job { Edging, Grain, Job, Part, Setup }
import /src/measure { Mm, Shape }

pub type Few = Int where 1 <= it <= 12
pub type Little = Int where 0 <= it <= 3
pub data SmallPart { length: Few, width: Few, quantity: Few, grain: Grain, edging: Edging }
pub data SmallJob { length: Few, width: Few, blade: Little, strip: Little, parts: List<SmallPart> }

fn small_shape(length: Int, width: Int) -> Shape {
  Shape { length: Mm.units(100 * length), width: Mm.units(100 * width) }
}

pub fn SmallJob.job(self) -> Job {
  setup = Setup {
    sheet: small_shape(2 * @length, @width + 4),
    blade: Mm.units(50 * @blade),
    strip: Mm.units(15 * @strip),
  }

  parts = @parts.map(part => Part {
    finished: small_shape(part.length, part.width),
    quantity: part.quantity,
    grain: part.grain,
    edging: part.edging,
  })

  Job.in_plywood(setup, parts)
}
