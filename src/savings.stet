// Looks for small reductions in size that save a sheet. Each one is tried by laying out the reduced
// job exactly as the table would, so it isn't an estimate.
import ./job { Job, Part }
import ./measure { Dimension, Length, Mm }
import ./packing
import ./quote { Quote, are_counts_of, count_of }

// A reduction is a whole number of millimetres, and at most this or a twentieth of the size.
const max_millimetres = 10

pub type Millimetres = Int where 1 <= it <= max_millimetres

pub data Place { row: Size, dimension: Dimension }

// Each of the `places` has the finished size `from`. Parts that share a size, such as a cabinet's
// depth, often have to keep sharing it, and may only save a sheet together.
pub data Reduction { places: List<Place>, from: Length, millimetres: Millimetres }

// `sheet_counts` has how many sheets each material takes once the reduction is made.
pub data Saving { reduction: Reduction, sheet_counts: List<Int> }

// A reduction that's being measured. The `pending` materials still have their counts from before.
data Trial { saving: Saving, reduced: Frozen<Job>, pending: List<Size> }

// Trying every reduction takes seconds, so it's done a step at a time, between keys.
pub type Search {
  pub readonly job: Job,
  pub readonly sheet_counts: List<Int>,
  // The most sheets saved come first, and then the smallest reductions.
  pub readonly found: List<Saving> = [],
  untried: Deque<Reduction>,
  trial: Trial? = none,
}
  claim are_counts_of(@job, @sheet_counts)
  // Making a reduction that was found gives each material the count that it promises.
  claim every saving in @found {
    reduce(@job, saving.reduction) is some(reduced) and are_counts_of(reduced, saving.sheet_counts)
  }
  // The total is then lower, and no material's count is higher.
  claim every saving in @found {
    saving.sheet_counts.sum() < @sheet_counts.sum()
      and every material, count in @sheet_counts { saving.sheet_counts[material] <= count }
  }
  // Only small reductions of the job's own sizes are tried, or pointed out.
  claim every saving in @found {
    saving.reduction.is_small() and saving.reduction.is_for(@job)
  }
  claim every reduction in @untried { reduction.is_small() and reduction.is_for(@job) }
  claim if @trial is some(trial) { trial.is_for(@job) and not trial.pending.is_empty() }

// Whether it's of a small reduction of this job, and has the counts that aren't pending right.
spec fn Trial.is_for(self, job: Job) -> Bool {
  @saving.reduction.is_small()
    and @saving.reduction.is_for(job)
    and reduce(job, @saving.reduction) == @reduced.value
    and @saving.sheet_counts.size == job.materials.size
    and (every material in @pending { material < job.materials.size })
    and every material, count in @saving.sheet_counts {
      @pending.has(material) or count_of(@reduced.value, material) == count
    }
}

// The limits are written out again here, so that a slip in the search's own can't move them.
spec fn Reduction.is_small(self) -> Bool {
  1 <= @millimetres <= 10 and 20 * (100 * @millimetres) <= @from.units
}

// Whether each size that it names is `from` at present, and belongs to a part that fits.
spec fn Reduction.is_for(self, job: Job) -> Bool {
  every place in @places { has_size(job, place, @from) }
}

spec fn has_size(job: Job, place: Place, size: Length) -> Bool {
  place.row < job.parts.size
    and job.parts[place.row].finished.along(place.dimension) == size
    and job.can_cut(place.row)
}

// The size that's shown after the arrow.
pub fn Reduction.to(self) -> Mm {
  claim result.units == @from.units - 100 * @millimetres

  @from - Mm.units(100 * @millimetres)
}

// What a size of the table should be once the reduction is made, if it's `size` before.
spec fn Reduction.size_after(self, row: Size, dimension: Dimension, size: Length) -> Mm {
  if @places.has(Place { row, dimension }) { @to() } else { size }
}

// Returns none if a part would be no larger than its strips.
pub fn reduce(job: Job, reduction: Reduction) -> Job? {
  // No sheet is saved by dropping a part, freeing its grain or thinning the blade.
  claim if result is some(reduced) {
    reduced.blade == job.blade
      and reduced.materials == job.materials
      and reduced.parts.size == job.parts.size
      and every row, part in job.parts {
        reduced.parts[row] == Part { ..part, finished: reduced.parts[row].finished }
      }
  }

  // The sizes that it names become the size that's shown, and all of the others stay.
  claim if result is some(reduced) {
    every row, part in job.parts {
      reduced.parts[row].finished.length == reduction.size_after(row, :length, part.finished.length)
        and reduced.parts[row].finished.width
          == reduction.size_after(row, :width, part.finished.width)
    }
  }

  size = try Length.of(reduction.to())
  var parts = copy job.parts
  for place in reduction.places {
    parts[place.row].finished = parts[place.row].finished.resized(place.dimension, size)
  }

  Job.checked(job.blade, job.materials, parts)
}

// The quote has the counts to beat.
pub fn Search.new(quote: Quote) -> Search {
  Search {
    job: quote.job,
    sheet_counts: quote.sheet_counts(),
    untried: largest_reductions(quote.job),
  }
}

fn most_millimetres(size: Length) -> Millimetres? {
  Millimetres.of(min(size.units / (100 * 20), max_millimetres))
}

spec fn is_index_of(job: Job, places_by_size: Map<Length, List<Place>>) -> Bool {
  every size, places in places_by_size {
    every place in places { has_size(job, place, size) }
  }
}

// There's one for each size that's shared, and then one for each size of each part.
fn largest_reductions(job: Job) -> Deque<Reduction> {
  claim every reduction in result { reduction.is_small() and reduction.is_for(job) }

  var places_by_size = Map<Length, List<Place>>()
  for row, part in job.parts {
    invariant is_index_of(job, places_by_size)

    if job.is_too_large(row) { continue }
    for dimension in Dimension.all {
      places_by_size.get_or_insert(part.finished.along(dimension), [])
        .push(Place { row, dimension })
    }
  }

  var reductions = Deque<Reduction>()
  for from, places in places_by_size {
    invariant every reduction in reductions { reduction.is_small() and reduction.is_for(job) }

    millimetres = most_millimetres(from) else continue
    if places.size > 1 {
      reductions.push_front(Reduction { places, from, millimetres })
    }

    for place in places {
      reductions.push_back(Reduction { places: [place], from, millimetres })
    }
  }

  reductions
}

pub fn Search.is_done(self) -> Bool { @untried.is_empty() and @trial is none }

// Lays out one material at most, so that a key never waits for more than that.
pub fn Search.step(edit self) {
  var trial = @trial.take() else @start_trial(@untried.pop_front() else return) else return
  material = trial.pending.pop() else panic("a trial has a material to lay out")
  trial.saving.sheet_counts[material] =
    packing.lay_out(trial.reduced.value.batch(material)).sheet_count()
  if trial.pending.is_empty() { @consider(trial.saving) } else { @trial = trial }
}

// Returns none if the reduction can't be made, or leaves too much wood to save a sheet.
fn Search.start_trial(self, take reduction: Reduction) -> Trial? {
  proved require reduction.is_small() and reduction.is_for(@job)
  claim if result is some(trial) { trial.is_for(@job) and not trial.pending.is_empty() }

  reduced = try reduce(@job, reduction)
  var pending = List<Size>(), could_save = false
  for material, count in @sheet_counts {
    invariant every done in 0..material {
      pending.has(done) or count_of(reduced, done) == @sheet_counts[done]
    }

    batch = reduced.batch(material)
    if batch == @job.batch(material) { continue }
    pending.push(material)
    if batch.area_bound() < count { could_save = true }
  }

  if not could_save { return none }
  Trial {
    saving: Saving { reduction, sheet_counts: @sheet_counts },
    reduced: Frozen.of(reduced),
    pending,
  }
}

fn Search.consider(edit self, take saving: Saving) {
  proved require saving.reduction.is_small() and saving.reduction.is_for(@job)
  proved require reduce(@job, saving.reduction) is some(reduced)
    and are_counts_of(reduced, saving.sheet_counts)

  if not is_any_lower(saving.sheet_counts, @sheet_counts) { return }

  // Smaller reductions of the same sizes are only tried if the largest helps some material. They
  // may do so without costing another one a sheet.
  reduction = saving.reduction
  if reduction.millimetres == most_millimetres(reduction.from) {
    for millimetres in 1..reduction.millimetres {
      @untried.push_back(Reduction { ..reduction, millimetres })
    }
  }

  // Materials differ in price, so a sheet of one never makes up for a sheet of another.
  if is_any_lower(@sheet_counts, saving.sheet_counts) { return }
  if @found.any(other => other.is_as_good_as(saving)) { return }
  @found.retain(other => not saving.is_as_good_as(other))
  @found.push(saving)
  @found.sort_by(
    each => (each.sheet_counts.sum(), each.reduction.millimetres, each.reduction.places.size)
  )
}

// Whether some material takes fewer sheets in `counts` than in `others`.
fn is_any_lower(counts: [Int], others: [Int]) -> Bool {
  any material, count in counts { count < others[material] }
}

// Whether this saves as much of each material as `other`, by taking no more off the same sizes or
// some of them.
fn Saving.is_as_good_as(self, other: Saving) -> Bool {
  not is_any_lower(other.sheet_counts, @sheet_counts)
    and @reduction.millimetres <= other.reduction.millimetres
    and @reduction.places.all(place => other.reduction.places.has(place))
}

pub Reduction is Shown {
  fn text(self) -> Text { "{measure.show(@from)} → {measure.show(@to())}" }
}

// As in "Saves 2: 610 → 608 in 2 places, width of #1 Side, length of #4 Shelf". The number of
// places comes first, since the screen may not have room for them all. With several materials, it
// begins as in "Saves 1 of Carcass and 1 of Oak".
pub fn Search.describe(self, saving: Saving) -> Text {
  saved = if @job.has_several_materials() {
    @name_sheets_saved(saving).join(" and ")
  } else {
    "{@sheet_counts[0] - saving.sheet_counts[0]}"
  }

  places = @name_places(saving)
  var change = "{saving.reduction}"
  if places.size > 1 { change.add(" in {places.size} places") }
  "Saves {saved}: {change}, {places.join(", ")}"
}

// Each material that it saves sheets of, as in "1 of Oak".
pub fn Search.name_sheets_saved(self, saving: Saving) -> List<Text> {
  var names = List<Text>()
  for material, count in @sheet_counts {
    saved = count - saving.sheet_counts[material]
    if saved > 0 { names.push("{saved} of {@job.material_label(material)}") }
  }

  names
}

// Each size that it changes, as in "width of #1 Side".
pub fn Search.name_places(self, saving: Saving) -> List<Text> {
  saving.reduction.places.map(place => "{place.dimension.name} of {@job.label(place.row)}")
}
