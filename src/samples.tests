// Fixed jobs that several modules' tests use. The generated ones are in src/drawn/.
import ./batch { Batch }
import ./job { Edging, Grain, Job, Material, Part, Quantity, Setup }
import ./measure { Length, Shape }

pub const all_edges = Edging {
  first_side: true,
  second_side: true,
  first_end: true,
  second_end: true,
}

pub fn part_of(
  length: Length,
  width: Length,
  quantity: Quantity = 1,
  grain: Grain = :length,
) -> Part {
  Part { finished: Shape { length, width }, quantity, grain }
}

// The sheets are 2440 × 1220, the blade is 3.2 wide and the strips are 1 thick.
pub fn job_of(take parts: List<Part>) -> Job { Job { parts } }
pub fn batch_of(take parts: List<Part>) -> Batch { Batch { setup: Setup {}, parts } }

fn edged(name: Str, length: Length, width: Length, quantity: Quantity, edging: Edging) -> Part {
  Part { name, finished: Shape { length, width }, quantity, edging }
}

// An order for this many kitchens, each with four base cabinets and three wall cabinets.
pub fn kitchens(count: Int) -> Job {
  front = Edging { first_side: true }
  job_of([
    edged("Base side", 720, 560, 8 * count, front),
    edged("Base bottom", 564, 560, 4 * count, front),
    edged("Base shelf", 562, 500, 4 * count, front),
    Part { ..edged("Rail", 564, 100, 8 * count, front), grain: :free },
    edged("Base door", 716, 297, 8 * count, all_edges),
    edged("Wall side", 900, 320, 6 * count, front),
    edged("Wall top", 764, 320, 6 * count, front),
    edged("Wall shelf", 762, 290, 6 * count, front),
    edged("Wall door", 896, 397, 6 * count, all_edges),
    Part { ..edged("Drawer front", 140, 597, 4 * count, all_edges), grain: :width },
  ])
}

const one_side = Edging { first_side: true }

fn ordered(
  length: Length,
  width: Length,
  quantity: Quantity,
  grain: Grain,
  edging: Edging = Edging {},
) -> Part {
  Part { finished: Shape { length, width }, quantity, grain, edging }
}

// Sides in Carcass, panels in Back and doors in Oak. They take 2 sheets, 1 and 1.
pub fn three_materials() -> Job {
  Job {
    materials: [
      Material { name: "Carcass" },
      Material { name: "Back", sheet: Shape { length: 1830, width: 915 } },
      Material { name: "Oak", strip: 2 },
    ],
    parts: [
      edged("Side", 1200, 612, 4, one_side),
      Part { ..edged("Panel", 1200, 450, 2, Edging { first_end: true }), material: 1 },
      Part { ..edged("Door", 1200, 612, 4, all_edges), material: 2 },
    ],
  }
}

// Three of these fit a sheet, if they aren't all sides or all tops.
pub fn side(quantity: Quantity) -> Part { Part { ..part_of(1430, 520, quantity), name: "Side" } }
pub fn top(quantity: Quantity) -> Part { Part { ..part_of(1000, 630, quantity), name: "Top" } }

pub fn doors(quantity: Quantity) -> Job {
  job_of([Part { ..part_of(1196, 608, quantity), name: "Door" }])
}

// Three of the workshop's own orders.
pub fn order_a() -> Job {
  job_of([
    ordered(1147, 507, 4, :free),
    ordered(927, 117, 1, :length, one_side),
    ordered(1982, 218, 8, :length, one_side),
    ordered(933, 410, 2, :length, all_edges),
    ordered(582, 566, 8, :length, one_side),
    ordered(1261, 433, 4, :length),
    ordered(1756, 114, 4, :length, one_side),
    ordered(1574, 166, 8, :length, one_side),
    ordered(324, 372, 6, :free, all_edges),
    ordered(344, 511, 1, :length, all_edges),
    ordered(959, 558, 1, :free, one_side),
    ordered(1384, 451, 4, :free),
  ])
}

pub fn order_b() -> Job {
  job_of([
    ordered(1756, 612, 4, :free, all_edges),
    ordered(688, 410, 2, :free, one_side),
    ordered(1334, 502, 4, :length, one_side),
    ordered(797, 513, 4, :free),
    ordered(1051, 483, 1, :length, all_edges),
    ordered(1341, 210, 8, :length, all_edges),
    ordered(1105, 479, 4, :free),
    ordered(1261, 144, 2, :free, all_edges),
    ordered(1514, 503, 6, :length),
    ordered(1328, 332, 1, :length, all_edges),
    ordered(1422, 337, 4, :free, one_side),
    ordered(1483, 461, 4, :length, all_edges),
  ])
}

pub fn order_c() -> Job {
  job_of([
    ordered(1920, 420, 10, :length),
    ordered(1910, 520, 40, :length),
    ordered(1770, 270, 20, :length),
    ordered(1790, 630, 20, :length),
    ordered(1390, 160, 20, :free),
  ])
}

// It's too long for a sheet.
pub fn plinth() -> Part { Part { ..part_of(3000, 100), name: "Plinth" } }
