// Jobs that several modules' tests use.
import random
import ./batch { Batch }
import ./exhaustive { Board, Order }
import ./job { Edging, Grain, Job, Material, Part, Quantity, Setup }
import ./measure { Length, Mm, Shape }

pub const all_edges = Edging {
  first_side: true,
  second_side: true,
  first_end: true,
  second_end: true,
}

pub fn plain_part(
  length: Length,
  width: Length,
  quantity: Quantity = 1,
  grain: Grain = :length,
) -> Part {
  Part { finished: Shape { length, width }, quantity, grain }
}

// The sheets are 2440 × 1220, the blade is 3.2 wide and the strips are 1 thick.
pub fn job_of(take parts: List<Part>) -> Job { Job { parts } }
pub fn batch_of(take parts: List<Part>) -> Batch { Batch { setup: Setup {}, parts } }

fn edged(name: Str, length: Length, width: Length, quantity: Quantity, edging: Edging) -> Part {
  Part { name, finished: Shape { length, width }, quantity, edging }
}

// An order for this many kitchens, each with four base cabinets and three wall cabinets.
pub fn kitchens(count: Int) -> Job {
  front = Edging { first_side: true }
  job_of([
    edged("Base side", 720, 560, 8 * count, front),
    edged("Base bottom", 564, 560, 4 * count, front),
    edged("Base shelf", 562, 500, 4 * count, front),
    Part { ..edged("Rail", 564, 100, 8 * count, front), grain: :free },
    edged("Base door", 716, 297, 8 * count, all_edges),
    edged("Wall side", 900, 320, 6 * count, front),
    edged("Wall top", 764, 320, 6 * count, front),
    edged("Wall shelf", 762, 290, 6 * count, front),
    edged("Wall door", 896, 397, 6 * count, all_edges),
    Part { ..edged("Drawer front", 140, 597, 4 * count, all_edges), grain: :width },
  ])
}

const one_side = Edging { first_side: true }

fn ordered(
  length: Length,
  width: Length,
  quantity: Quantity,
  grain: Grain,
  edging: Edging = Edging {},
) -> Part {
  Part { finished: Shape { length, width }, quantity, grain, edging }
}

pub fn job_m() -> Job {
  Job {
    materials: [
      Material { name: "Carcass" },
      Material { name: "Back", sheet: Shape { length: 1830, width: 915 } },
      Material { name: "Oak", strip: 2 },
    ],
    parts: [
      edged("Side", 1200, 612, 4, one_side),
      Part { ..edged("Panel", 1200, 450, 2, Edging { first_end: true }), material: 1 },
      Part { ..edged("Door", 1200, 612, 4, all_edges), material: 2 },
    ],
  }
}

// Three of these fit a sheet, if they aren't all sides or all tops.
pub fn side(quantity: Quantity) -> Part { Part { ..plain_part(1430, 520, quantity), name: "Side" } }
pub fn top(quantity: Quantity) -> Part { Part { ..plain_part(1000, 630, quantity), name: "Top" } }

pub fn doors(quantity: Quantity) -> Job {
  job_of([Part { ..plain_part(1196, 608, quantity), name: "Door" }])
}

// Three of the workshop's own orders.
pub fn order_a() -> Job {
  job_of([
    ordered(1147, 507, 4, :free),
    ordered(927, 117, 1, :length, one_side),
    ordered(1982, 218, 8, :length, one_side),
    ordered(933, 410, 2, :length, all_edges),
    ordered(582, 566, 8, :length, one_side),
    ordered(1261, 433, 4, :length),
    ordered(1756, 114, 4, :length, one_side),
    ordered(1574, 166, 8, :length, one_side),
    ordered(324, 372, 6, :free, all_edges),
    ordered(344, 511, 1, :length, all_edges),
    ordered(959, 558, 1, :free, one_side),
    ordered(1384, 451, 4, :free),
  ])
}

pub fn order_b() -> Job {
  job_of([
    ordered(1756, 612, 4, :free, all_edges),
    ordered(688, 410, 2, :free, one_side),
    ordered(1334, 502, 4, :length, one_side),
    ordered(797, 513, 4, :free),
    ordered(1051, 483, 1, :length, all_edges),
    ordered(1341, 210, 8, :length, all_edges),
    ordered(1105, 479, 4, :free),
    ordered(1261, 144, 2, :free, all_edges),
    ordered(1514, 503, 6, :length),
    ordered(1328, 332, 1, :length, all_edges),
    ordered(1422, 337, 4, :free, one_side),
    ordered(1483, 461, 4, :length, all_edges),
  ])
}

pub fn order_c() -> Job {
  job_of([
    ordered(1920, 420, 10, :length),
    ordered(1910, 520, 40, :length),
    ordered(1770, 270, 20, :length),
    ordered(1790, 630, 20, :length),
    ordered(1390, 160, 20, :free),
  ])
}

// It's too long for a sheet.
pub fn plinth() -> Part { Part { ..plain_part(3000, 100), name: "Plinth" } }

// Generated parts are a few millimetres in size, as is their sheet. That makes exact fits, slivers
// and parts that are too large common.
pub type Few = Int where 1 <= it <= 12
pub type Little = Int where 0 <= it <= 3
pub data SmallPart { length: Few, width: Few, quantity: Few, grain: Grain, edging: Edging }
pub data SmallJob { length: Few, width: Few, blade: Little, strip: Little, parts: List<SmallPart> }

fn small_shape(length: Int, width: Int) -> Shape {
  Shape { length: Mm.units(100 * length), width: Mm.units(100 * width) }
}

pub fn SmallJob.job(self) -> Job {
  setup = Setup {
    sheet: small_shape(2 * @length, @width + 4),
    blade: Mm.units(50 * @blade),
    strip: Mm.units(15 * @strip),
  }

  parts = @parts.map(part => Part {
    finished: small_shape(part.length, part.width),
    quantity: part.quantity,
    grain: part.grain,
    edging: part.edging,
  })

  Job.in_plywood(setup, parts)
}

// Generated jobs of a real size, to two decimals. The numbers are in hundredths of a millimetre.
pub type SheetLength = Int where 180_000 <= it <= 305_000
pub type SheetWidth = Int where 90_000 <= it <= 153_000
pub type Layer = Int where 0 <= it <= 600
pub type Span = Int where 4_000 <= it <= 200_000

// Sizes that are drawn freely almost never just fit, so a `share` is the size that goes into the
// sheet that many times. It's `slack` hundredths larger, and a `trim` is a blade's width smaller.
pub type Slack = Int where -2 <= it <= 2
pub type Side = free(Span) | share(Few, Slack) | trim(Few, Slack)

// Names are put together from the printed list's own words and marks, and a few ordinary ones.
pub table Fragment | text: Str {
  door             | "Cánh tủ"
  inches           | "24\""
  space            | " "
  board            | "board B"
  offcut           | "offcut 600 × 400"
  rest             | "rest: #2"
  and_rest         | "; rest: "
  part             | "#1"
  arrow            | "→ "
  cut              | "1.  A  2440 × 1220  rip at 600  "
  pattern          | "Pattern 1 of 1: 2 sheets"
  too_large        | "TOO LARGE"
  place            | ", width of #1"
  open_quote       | "“"
  close_quote      | "”"
}

pub type Fragments = List<Fragment> where it.size <= 4

pub type Amount = few(Few) | many(Quantity)

pub data RealPart {
  name: Fragments,
  length: Side,
  width: Side,
  amount: Amount,
  grain: Grain,
  edging: Edging,
}

pub type RealParts = List<RealPart> where 1 <= it.size <= 8

pub data RealJob {
  length: SheetLength,
  width: SheetWidth,
  blade: Layer,
  strip: Layer,
  parts: RealParts,
}

// The finished size of a side that lies along `room`, and has strips on these of its two ends.
fn RealJob.size_of(self, side: Side, room: Int, strips: [Bool]) -> Mm {
  cutting_size: Int = match side {
    :free(span) => span
    :share(count, slack) => (room + @blade) / count - @blade + slack
    :trim(count, slack) => (room + @blade) / count - 2 * @blade + slack
  }

  Mm.units(cutting_size + @strip * strips.count(is_covered => is_covered))
}

pub fn RealJob.job(self) -> Job {
  setup = Setup {
    sheet: Shape { length: Mm.units(@length), width: Mm.units(@width) },
    blade: Mm.units(@blade),
    strip: Mm.units(@strip),
  }

  parts = @parts.map(part => {
    RealPart { name, length, width, amount, grain, edging } = part
    (along, across): (Int, Int) = if grain is :width {
      (@width, @length)
    } else {
      (@length, @width)
    }

    finished = Shape {
      length: @size_of(length, along, [edging.first_end, edging.second_end]),
      width: @size_of(width, across, [edging.first_side, edging.second_side]),
    }

    quantity: Quantity = match amount {
      :few(count) => count
      :many(count) => count
    }

    Part { name: name.map(fragment => fragment.text).join(""), finished, quantity, grain, edging }
  })

  Job.in_plywood(setup, parts)
}

// Generated jobs in several materials. Each share is a material with its parts, and `seed` mixes up
// the rows. A material's name ends in a letter of its own.
pub data SmallShare { name: Fragments, job: SmallJob }
pub data RealShare { name: Fragments, job: RealJob }
pub type SmallShares = List<SmallShare> where 1 <= it.size <= 9
pub type RealShares = List<RealShare> where 2 <= it.size <= 3
pub data SmallOrder { shares: SmallShares, seed: u64 }
pub data RealOrder { shares: RealShares, seed: u64 }

// Each share as a job of its own, with the order's blade.
pub fn SmallOrder.jobs(self) -> List<Job> {
  blade = @shares[0].job.blade
  @shares.map(share => SmallJob { ..share.job, blade, parts: share.job.parts.first_items(4) }.job())
}

pub fn RealOrder.jobs(self) -> List<Job> {
  blade = @shares[0].job.blade
  @shares.map(share => RealJob { ..share.job, blade, parts: share.job.parts.first_items(3) }.job())
}

pub fn SmallOrder.job(self) -> Job { combine(@jobs(), @shares.map(share => share.name), @seed) }
pub fn RealOrder.job(self) -> Job { combine(@jobs(), @shares.map(share => share.name), @seed) }

fn combine(jobs: [Job], names: [Fragments], seed: u64) -> Job {
  var materials = List<Material>(), parts = List<Part>()
  for material, job in jobs {
    name = names[material].map(fragment => fragment.text).join("") + " {Char(u8('A' + material))}"
    materials.push(Material { ..job.materials[0], name: name.trim() })
    parts.append(job.parts.map(part => Part { ..part, material }))
  }

  var rng = random.new(seed)
  rng.shuffle(edit parts)
  Job { blade: jobs[0].blade, materials, parts }
}

// Generated jobs of two kinds of part, each at least a thirtieth of the sheet. A tiny one is in
// whole millimetres, so that exact fits are common, and others are in hundredths.
pub data TwoKinds { sheet: Board, blade: Int, first: Order, second: Order }

// The tests draw these from a seed, since generated numbers lean toward a few parts on a sheet.
pub fn draw_two_kinds(seed: u64, is_tiny: Bool) -> TwoKinds {
  var rng = random.new(seed)
  (unit, blade, sheet) = if is_tiny {
    (100, 100 * rng.below(2), (100 * rng.between(6, 24), 100 * rng.between(5, 12)))
  } else {
    (1, rng.below(600), (rng.between(180_000, 305_000), rng.between(90_000, 153_000)))
  }

  first = draw_order(edit rng, sheet, unit)
  TwoKinds { sheet, blade, first, second: draw_order(edit rng, sheet, unit) }
}

fn draw_order(edit rng: random.Rng, sheet: Board, unit: Int) -> Order {
  length = rng.between(sheet.0 / 8, sheet.0 * 3 / 4).round_up(unit)
  narrowest = (sheet.0 * sheet.1).ceil_div(30 * length)
  width = max(rng.below(sheet.1 * 3 / 5), narrowest).round_up(unit)
  grain = Grain.all[rng.below(3)]
  size = if grain is :width { (width, length) } else { (length, width) }
  Order { size, grain, quantity: 1 + rng.below([12, 400][rng.below(2)]) }
}

pub fn shape_of(board: Board) -> Shape {
  Shape { length: Mm.units(board.0), width: Mm.units(board.1) }
}

// Each kind is split into rows, some of which have strips, and the rows are mixed up.
pub fn TwoKinds.job(self, seed: u64) -> Job {
  var rng = random.new(seed), parts = List<Part>()
  for Order { size, grain, quantity } in [@first, @second] {
    var left = quantity
    while left > 0 {
      share = if rng.chance(0.5) { left } else { 1 + rng.below(left) }
      left -= share
      (edging, added) = if rng.chance(0.5) { (all_edges, 200) } else { (Edging {}, 0) }
      finished = shape_of((size.0 + added, size.1 + added))
      parts.push(Part { finished, quantity: share, grain, edging })
    }
  }

  rng.shuffle(edit parts)
  Job.in_plywood(Setup { sheet: shape_of(@sheet), blade: Mm.units(@blade), strip: 1 }, parts)
}
