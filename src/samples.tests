// Fixed jobs that several modules' tests use. The generated ones are in src/drawn/.
import ./batch { Batch }
import ./job { Edging, Grain, Job, Material, Part, Quantity, Setup }
import ./measure { Length, Shape }

pub const one_side = Edging { first_side: true }

pub const all_edges = Edging {
  first_side: true,
  second_side: true,
  first_end: true,
  second_end: true,
}

pub fn part_of(
  length: Length,
  width: Length,
  quantity: Quantity = 1,
  grain: Grain = :length,
  edging: Edging = Edging {},
  name: Str = "",
  material: Size = 0,
) -> Part {
  Part { name, finished: Shape { length, width }, quantity, grain, edging, material }
}

// The sheets are 2440 × 1220, the blade is 3.2 wide and the strips are 1 thick.
pub fn job_of(take parts: List<Part>) -> Job { Job { parts } }
pub fn batch_of(take parts: List<Part>) -> Batch { Batch { setup: Setup {}, parts } }

// An order for this many kitchens, each with four base cabinets and three wall cabinets.
pub fn kitchens(count: Int) -> Job {
  job_of([
    part_of(720, 560, 8 * count, :length, one_side, name: "Base side"),
    part_of(564, 560, 4 * count, :length, one_side, name: "Base bottom"),
    part_of(562, 500, 4 * count, :length, one_side, name: "Base shelf"),
    part_of(564, 100, 8 * count, :free, one_side, name: "Rail"),
    part_of(716, 297, 8 * count, :length, all_edges, name: "Base door"),
    part_of(900, 320, 6 * count, :length, one_side, name: "Wall side"),
    part_of(764, 320, 6 * count, :length, one_side, name: "Wall top"),
    part_of(762, 290, 6 * count, :length, one_side, name: "Wall shelf"),
    part_of(896, 397, 6 * count, :length, all_edges, name: "Wall door"),
    part_of(140, 597, 4 * count, :width, all_edges, name: "Drawer front"),
  ])
}

// Sides in Carcass, panels in Back and doors in Oak. They take 2 sheets, 1 and 1.
pub fn three_materials() -> Job {
  Job {
    materials: [
      Material { name: "Carcass" },
      Material { name: "Back", sheet: Shape { length: 1830, width: 915 } },
      Material { name: "Oak", strip: 2 },
    ],
    parts: [
      part_of(1200, 612, 4, :length, one_side, name: "Side"),
      part_of(1200, 450, 2, :length, Edging { first_end: true }, name: "Panel", material: 1),
      part_of(1200, 612, 4, :length, all_edges, name: "Door", material: 2),
    ],
  }
}

// Three of these fit a sheet, if they aren't all sides or all tops.
pub fn side(quantity: Quantity) -> Part { part_of(1430, 520, quantity, name: "Side") }
pub fn top(quantity: Quantity) -> Part { part_of(1000, 630, quantity, name: "Top") }

pub fn doors(quantity: Quantity) -> Job { job_of([part_of(1196, 608, quantity, name: "Door")]) }

// Three of the workshop's own orders.
pub fn order_a() -> Job {
  job_of([
    part_of(1147, 507, 4, :free),
    part_of(927, 117, 1, :length, one_side),
    part_of(1982, 218, 8, :length, one_side),
    part_of(933, 410, 2, :length, all_edges),
    part_of(582, 566, 8, :length, one_side),
    part_of(1261, 433, 4, :length),
    part_of(1756, 114, 4, :length, one_side),
    part_of(1574, 166, 8, :length, one_side),
    part_of(324, 372, 6, :free, all_edges),
    part_of(344, 511, 1, :length, all_edges),
    part_of(959, 558, 1, :free, one_side),
    part_of(1384, 451, 4, :free),
  ])
}

pub fn order_b() -> Job {
  job_of([
    part_of(1756, 612, 4, :free, all_edges),
    part_of(688, 410, 2, :free, one_side),
    part_of(1334, 502, 4, :length, one_side),
    part_of(797, 513, 4, :free),
    part_of(1051, 483, 1, :length, all_edges),
    part_of(1341, 210, 8, :length, all_edges),
    part_of(1105, 479, 4, :free),
    part_of(1261, 144, 2, :free, all_edges),
    part_of(1514, 503, 6, :length),
    part_of(1328, 332, 1, :length, all_edges),
    part_of(1422, 337, 4, :free, one_side),
    part_of(1483, 461, 4, :length, all_edges),
  ])
}

pub fn order_c() -> Job {
  job_of([
    part_of(1920, 420, 10, :length),
    part_of(1910, 520, 40, :length),
    part_of(1770, 270, 20, :length),
    part_of(1790, 630, 20, :length),
    part_of(1390, 160, 20, :free),
  ])
}

// It's too long for a sheet.
pub fn plinth() -> Part { part_of(3000, 100, name: "Plinth") }
