// Searches for a layout with few sheets, though not always the fewest.
//
// A round keeps some of the fullest sheets of a good layout, and lays out the rest of the batch a
// sheet at a time. For each it takes the most valuable of several random fillings and of the sheets
// that it already knows.
//
// A part's value follows its price, which is the share of a sheet that it really takes up. But a
// part that lands on a wasteful sheet gains in value, so later rounds place it sooner, while there
// are still small parts to go around it.
//
// The seed is fixed, and effort is counted in steps and not in time, so that a job gets the same
// quote whenever it's opened.
import random { Rng }
import ./filling { Choice }
import ./batch { Batch }
import ./layout { Layout, Pattern, is_cut_for, is_wanted }
import ./measure { Shape }
import ./sheet { Sheet }

// A step is one choice weighed for one piece. This many take about 60 ms, which keeps up with
// typing.
const max_steps = 15_000_000

// It takes about this many steps to cut a piece, to look at a known sheet, and to set a row up for
// a round or price it.
const steps_per_cut = 10
const steps_per_look = 3
const steps_per_row = 50

// The steps are shared so that there are about this many rounds, or more for a small batch.
const target_rounds = 15
const max_tries = 16

// This many of the steps go to setting prices, and a price falls by up to this share at a time.
const pricing_steps = 2_000_000
const price_rate = 0.03

// How far a value moves in one round toward what its part turned out to cost.
const learning_rate = 0.4

// Each round moves one part's value up or down by as much as this share, to get out of a rut.
const max_nudge = 0.2

// A round keeps a sheet with this chance, if its parts' prices add up to this much.
const keep_chance = 0.3
const full_sheet = 0.95

// Each row that a sheet has parts of, and how many.
type Yields = List<(Size, Size)>

// `prices` has one for each row. `known` has the good sheets that have been found, since looking
// one up is much quicker than finding it again.
type Search {
  batch: Batch,
  choices: List<Choice>,
  prices: List<F64>,
  rng: Rng,
  known: Map<Yields, Sheet> = Map(),
  steps: Int = 0,
}
  claim every choice in @choices { choice.is_for(@batch) }
  claim offers_every_part(@batch, @choices)
  claim every yields, sheet in @known { is_cut_for(@batch, sheet) and lists_parts(yields, sheet) }
  claim every _, sheet in @known {
    any row in 0..@batch.parts.size { sheet.count(row) > 0 }
  }

spec fn lists_parts(yields: Yields, sheet: Sheet) -> Bool {
  every row: Size { sheet.count(row) == 0 or yields.has((row, sheet.count(row))) }
}

// Whether each part has a way to lie on the sheet among these.
spec fn offers_every_part(batch: Batch, choices: [Choice]) -> Bool {
  every row in 0..batch.parts.size {
    any choice in choices {
      choice.row == row and choice.shape.fits_in(batch.setup.sheet)
    }
  }
}

// The search stops `steps_to_spare` early, which leaves the caller time for other work. Only its
// end moves. The tries and the prices are still sized for `max_steps`, so that it makes the same
// rounds as a full search for as long as it runs, and usually ends with the same layout.
pub fn lay_out(batch: Batch, steps_to_spare: Int = 0) -> Layout {
  claim result.batch == batch and result.is_complete()
  claim terminates

  choices = list_choices(batch)
  var search = Search { batch, choices, prices: values_by_row(choices, batch), rng: random.new(1) }
  var best = search.complete(Layout.new(batch), tries: 1)
  var current = best
  bound = batch.area_bound()

  // The first round has shown what one try for each sheet costs.
  tries = (max_steps / (target_rounds * search.steps + 1)).clamp(1, max_tries)

  // Prices are no use unless there's time for a round after them.
  if best.sheet_count() > bound and search.steps + 2 * pricing_steps < max_steps {
    search.set_prices(tries)
  }

  while best.sheet_count() > bound and search.steps < max_steps - steps_to_spare {
    invariant search.batch == batch
      and best.batch == batch
      and best.is_complete()
      and current.batch == batch

    search.nudge()
    layout = search.complete(search.keep_some(current), tries)
    if cost(layout) < cost(best) { best = layout }
    if search.outlook(layout) <= search.outlook(current) { current = layout }
  }

  best
}

// Each pattern means setting up the saw again, so that breaks a tie.
fn cost(layout: Layout) -> (Int, Int) { (layout.sheet_count(), layout.patterns.size) }

// The lower, the better to go on from. A layout with full sheets and a nearly empty one is closer
// to saving a sheet than one whose waste is spread evenly.
fn Search.outlook(self, layout: Layout) -> (Int, F64) {
  unevenness = layout.patterns.sum(pattern => {
    used = value_of(pattern.sheet, @prices)
    F64(pattern.repeats) * used * used
  })

  (layout.sheet_count(), -unevenness)
}

// The order doesn't depend on how the table is arranged, so neither does the sheet count.
fn list_choices(batch: Batch) -> List<Choice> {
  claim every choice in result { choice.is_for(batch) }
  claim offers_every_part(batch, result)

  var choices = List<Choice>()
  for row in 0..batch.parts.size {
    for shape in batch.orientations(row) {
      choices.push(Choice { row, shape, value: base_value(shape) / base_value(batch.setup.sheet) })
    }
  }

  choices.sort_by(choice => {
    part = batch.parts[choice.row]
    (-choice.shape.area(), -choice.shape.length.units, part.quantity, part.grain.name)
  })

  choices
}

// A large part is worth more than its area, since it's harder to place later. Unlike `pow`, `sqrt`
// gives the same answer on every machine.
fn base_value(shape: Shape) -> F64 {
  area = F64(shape.area())
  area * area.sqrt().sqrt()
}

// Finds the most valuable sheet again and again, and each time lowers the values of its parts. A
// part that fits in anywhere ends up cheap, and one that's on no good sheet ends up dear.
fn Search.set_prices(edit self, tries: Int) {
  proved require tries >= 1 and not @batch.parts.is_empty()
  claim @batch == old @batch
  claim terminates

  quantities: List<Size> = @batch.parts.map(part => part.quantity)
  last_step = @steps + pricing_steps
  while @steps < last_step {
    @steps += steps_per_row * @batch.parts.size
    sheet = @best_sheet(quantities, tries)
    worth = value_of(sheet, values_by_row(@choices, @batch))
    shares = List.filled_by(quantities.size, row => F64(sheet.count(row)) / F64(quantities[row]))
    largest = shares.max() else panic("the sheet has a part on it")
    for edit choice in @choices {
      choice.value *= (1.0 - price_rate * shares[choice.row] / largest) / worth
    }
  }

  @prices = values_by_row(@choices, @batch)
}

fn Search.nudge(edit self) {
  row = @choices[@rng.below(@choices.size)].row
  factor = 1.0 + max_nudge * (2.0 * @rng.float() - 1.0)
  for edit choice in @choices {
    if choice.row == row { choice.value *= factor }
  }
}

fn Search.keep_some(edit self, take layout: Layout) -> Layout {
  claim @batch == old @batch and result.batch == (old layout).batch and @steps > old @steps

  @steps += 1 + steps_per_row * @batch.parts.size
  for index in reverse 0..layout.patterns.size {
    sheet = layout.patterns[index].sheet
    @steps += steps_per_cut * sheet.pieces.size
    is_full = value_of(sheet, @prices) >= full_sheet
    if not (is_full and @rng.chance(keep_chance)) { layout.remove(index) }
  }

  layout
}

fn Search.complete(edit self, take layout: Layout, tries: Int) -> Layout {
  proved require tries >= 1 and layout.batch == @batch
  claim @batch == old @batch and result.batch == @batch and result.is_complete()
  claim @steps >= old @steps
  claim terminates

  while not layout.is_complete() {
    decreases layout.missing.sum()

    index = layout.add(@best_sheet(layout.missing, tries))
    @revalue(layout.patterns[index])
  }

  layout
}

fn Search.best_sheet(edit self, missing: [Size], tries: Int) -> Sheet {
  proved require missing.size == @batch.parts.size and tries >= 1
  proved require any row in 0..missing.size { missing[row] > 0 }

  claim @batch == old @batch and is_cut_for(@batch, result) and is_wanted(result, missing)
  claim @steps > old @steps

  choices = @choices.filter(choice => missing[choice.row] > 0)
  values = values_by_row(choices, @batch)

  // A very large batch only has time for the first try, so that one isn't bold.
  var best = filling.fill(@batch, choices, missing, is_bold: false, edit @rng)
  for _ in 1..tries {
    sheet = filling.fill(@batch, choices, missing, is_bold: true, edit @rng)
    if value_of(sheet, values) > value_of(best, values) { best = sheet }
  }

  @steps += tries * best.pieces.size * (choices.size + steps_per_cut)
  yields = yields_of(best)
  if not @known.has(yields) { @known[yields] = best }
  @best_known(missing, values) else panic("the filling makes no spare part")
}

// The most valuable of the known sheets that make no spare part.
fn Search.best_known(edit self, missing: [Size], values: [F64]) -> Sheet? {
  proved require missing.size == @batch.parts.size
  claim @batch == old @batch and @steps >= old @steps
  claim if result is some(sheet) { is_cut_for(@batch, sheet) and is_wanted(sheet, missing) }

  @steps += steps_per_look * @known.size
  var best: read Sheet? = none, most = 0.0
  for yields, sheet in @known {
    if yields.any(((row, count)) => count > missing[row]) { continue }
    @steps += sheet.pieces.size
    value = value_of(sheet, values)
    if best is none or value > most { (best, most) = (sheet, value) }
  }

  best
}

fn yields_of(sheet: Sheet) -> Yields {
  claim lists_parts(result, sheet)

  var rows = List<Size>()
  for done, piece in sheet.pieces {
    invariant every row: Size {
      rows.has(row) or sheet.pieces[..done].count(each => each.row == row) == 0
    }

    if piece.row is some(row) { rows.push_unique(row) }
  }

  rows.sorted().map(row => (row, sheet.count(row)))
}

fn values_by_row(choices: [Choice], batch: Batch) -> List<F64> {
  var values = List.filled(batch.parts.size, 0.0)
  for choice in choices { values[choice.row] = choice.value }
  values
}

fn value_of(sheet: Sheet, values: [F64]) -> F64 {
  var total = 0.0
  for piece in sheet.pieces {
    if piece.row is some(row) { total += values[row] }
  }

  total
}

fn Search.revalue(edit self, pattern: Pattern) {
  // A sheet isn't wasteful if it's full by area or by price. The last one may be nearly empty,
  // which says little about its parts.
  used = max(max(pattern.sheet.used_share(), value_of(pattern.sheet, @prices)), 0.5)
  for edit choice in @choices {
    made = pattern.repeats * pattern.sheet.count(choice.row)
    share = F64(made) / F64(@batch.parts[choice.row].quantity)
    choice.value += learning_rate * share * (@prices[choice.row] / used - choice.value)
  }
}
