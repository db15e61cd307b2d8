// Measures how often a saving is only the search's luck, for README.md. It takes some minutes:
//
//     stet build slow/luck.stet -o tmp/luck && tmp/luck
//
// A layout that holds a larger part also holds the part as it was ordered. So if an order takes
// fewer sheets once a size has grown, its quote was too high, and no size had to shrink.
import cores
import random
import /src/job { Edging, Grain, Job, Part }
import /src/measure { Dimension, Mm, Shape }
import /src/quote { Quote }
import /src/savings

const edgings = [
  Edging {},
  Edging { first_side: true },
  Edging { first_side: true, second_side: true, first_end: true, second_end: true },
]

const quantities = [1, 2, 4, 4, 6, 8]
const grains: [Grain; 3] = [:length, :length, :free]

data Outcome { sheet_count: Int, has_saving: Bool, is_luck: Bool }

// Twelve rows like the workshop's own, for this many sets of furniture.
fn draw_order(seed: Int, sets: Int) -> Job {
  var rng = random.new(u64(seed))
  parts = List.filled_by(12, _ => Part {
    finished: Shape {
      length: Mm.units(100 * rng.between(300, 2000)),
      width: Mm.units(100 * rng.between(100, 620)),
    },
    quantity: sets * quantities[rng.below(quantities.size)],
    grain: grains[rng.below(grains.size)],
    edging: edgings[rng.below(edgings.size)],
  })

  Job { parts }
}

fn has_saving(quote: Quote) -> Bool {
  var search = savings.Search.new(quote)
  while search.found.is_empty() and not search.is_done() { search.step() }
  not search.found.is_empty()
}

fn falls_as_a_size_grows(job: Job, sheet_count: Int) -> Bool {
  for row, part in job.parts {
    for dimension in Dimension.all {
      for growth in [1, 3] {
        size = part.finished.along(dimension) + Mm.units(100 * growth)
        var parts = copy job.parts
        parts[row].finished = part.finished.resized(dimension, size)
        if Quote.new(Job { ..job, parts }).sheet_count() < sheet_count { return true }
      }
    }
  }

  false
}

fn try_order(job: Job) -> Outcome {
  quote = Quote.new(job)
  sheet_count = quote.sheet_count()
  if not has_saving(quote) {
    return Outcome { sheet_count, has_saving: false, is_luck: false }
  }

  Outcome { sheet_count, has_saving: true, is_luck: falls_as_a_size_grows(job, sheet_count) }
}

// Prints what it finds, and returns how many of the orders had a saving that was luck.
fn survey(order_count: Size, sets: Int) -> Int {
  seeds = List.filled_by(order_count, index => index)
  outcomes = cores.map(seeds, seed => try_order(draw_order(seed, sets)))
  sheets = outcomes.sum(outcome => outcome.sheet_count)
  offered = outcomes.count(outcome => outcome.has_saving)
  lucky = outcomes.count(outcome => outcome.is_luck)
  Console.print("{order_count} orders, {sheets} sheets: {offered} had a saving, {lucky} by luck")
  lucky
}

// Fails if more than one small order in a hundred is offered a saving by luck.
fn main() -> u8 {
  _ = survey(40, sets: 40)
  if survey(600, sets: 1) > 6 { 1 } else { 0 }
}
