// Looks for small reductions in size that save a sheet. Each one is tried by laying out the reduced
// job exactly as the table would, so it isn't an estimate.
import ./job { Job, Part }
import ./measure { Dimension, Length, Mm }
import ./packing
import ./quote { Quote }

// A reduction is a whole number of millimetres, and at most this or a twentieth of the size.
const max_millimetres = 10

pub type Millimetres = Int where 1 <= it <= max_millimetres

pub data Place { row: Size, dimension: Dimension }

// Each of the `places` has the finished size `from`. Parts that share a size, such as a cabinet's
// depth, often have to keep sharing it, and may only save a sheet together.
pub data Reduction { places: List<Place>, from: Length, millimetres: Millimetres }

pub data Saving { reduction: Reduction, sheet_count: Int }

// Trying every reduction takes seconds, so it's done a step at a time, between keys.
pub type Search {
  pub readonly job: Job,
  pub readonly sheet_count: Int,
  // The most sheets saved come first, and then the smallest reductions.
  pub readonly found: List<Saving> = [],
  untried: Deque<Reduction>,
}
  // Making a reduction that was found gives the sheet count that it promises, which is lower.
  claim every saving in @found {
    saving.sheet_count < @sheet_count and count_after(@job, saving.reduction) == saving.sheet_count
  }
  // Only small reductions of the job's own sizes are tried, or pointed out.
  claim every saving in @found {
    saving.reduction.is_small() and saving.reduction.is_for(@job)
  }
  claim every reduction in @untried { reduction.is_small() and reduction.is_for(@job) }

// The limits are written out again here, so that a slip in the search's own can't move them.
spec fn Reduction.is_small(self) -> Bool {
  1 <= @millimetres <= 10 and 20 * (100 * @millimetres) <= @from.units
}

// Whether each size that it names is `from` at present, and belongs to a part that fits.
spec fn Reduction.is_for(self, job: Job) -> Bool {
  every place in @places { has_size(job, place, @from) }
}

spec fn has_size(job: Job, place: Place, size: Length) -> Bool {
  place.row < job.parts.size
    and job.parts[place.row].finished.along(place.dimension) == size
    and job.can_cut(place.row)
}

// The size that's shown after the arrow.
pub fn Reduction.to(self) -> Mm {
  claim result.units == @from.units - 100 * @millimetres

  @from - Mm.units(100 * @millimetres)
}

// What a size of the table should be once the reduction is made, if it's `size` before.
spec fn Reduction.size_after(self, row: Size, dimension: Dimension, size: Length) -> Mm {
  if @places.has(Place { row, dimension }) { @to() } else { size }
}

// Returns none if a part would be no larger than its strips.
pub fn reduce(job: Job, reduction: Reduction) -> Job? {
  // No sheet is saved by dropping a part, freeing its grain or thinning the blade.
  claim if result is some(reduced) {
    reduced.blade == job.blade
      and reduced.materials == job.materials
      and reduced.parts.size == job.parts.size
      and every row, part in job.parts {
        reduced.parts[row] == Part { ..part, finished: reduced.parts[row].finished }
      }
  }

  // The sizes that it names become the size that's shown, and all of the others stay.
  claim if result is some(reduced) {
    every row, part in job.parts {
      reduced.parts[row].finished.length == reduction.size_after(row, :length, part.finished.length)
        and reduced.parts[row].finished.width
          == reduction.size_after(row, :width, part.finished.width)
    }
  }

  size = try Length.of(reduction.to())
  var parts = copy job.parts
  for place in reduction.places {
    parts[place.row].finished = parts[place.row].finished.resized(place.dimension, size)
  }

  Job.checked(job.blade, job.materials, parts)
}

pub fn count_after(job: Job, reduction: Reduction) -> Int? {
  Quote.new(try reduce(job, reduction)).sheet_count()
}

// `sheet_count` is the count to beat.
pub fn Search.new(take job: Job, sheet_count: Int) -> Search {
  Search { untried: largest_reductions(job), job, sheet_count }
}

fn most_millimetres(size: Length) -> Millimetres? {
  Millimetres.of(min(size.units / (100 * 20), max_millimetres))
}

spec fn is_index_of(job: Job, places_by_size: Map<Length, List<Place>>) -> Bool {
  every size, places in places_by_size {
    every place in places { has_size(job, place, size) }
  }
}

// There's one for each size that's shared, and then one for each size of each part.
fn largest_reductions(job: Job) -> Deque<Reduction> {
  claim every reduction in result { reduction.is_small() and reduction.is_for(job) }

  var places_by_size = Map<Length, List<Place>>()
  for row, part in job.parts {
    invariant is_index_of(job, places_by_size)

    if job.is_too_large(row) { continue }
    for dimension in Dimension.all {
      places_by_size.get_or_insert(part.finished.along(dimension), [])
        .push(Place { row, dimension })
    }
  }

  var reductions = Deque<Reduction>()
  for from, places in places_by_size {
    invariant every reduction in reductions { reduction.is_small() and reduction.is_for(job) }

    millimetres = most_millimetres(from) else continue
    if places.size > 1 {
      reductions.push_front(Reduction { places, from, millimetres })
    }

    for place in places {
      reductions.push_back(Reduction { places: [place], from, millimetres })
    }
  }

  reductions
}

pub fn Search.is_done(self) -> Bool { @untried.is_empty() }

// Tries one reduction. The smaller ones of the same sizes are only tried if the largest helps.
pub fn Search.step(edit self) {
  reduction = @untried.pop_front() else return
  reduced = reduce(@job, reduction) else return
  fewest = List.filled_by(
    reduced.materials.size,
    material => packing.fewest_sheets(reduced.batch(material)),
  )
  if fewest.sum() >= @sheet_count { return }
  sheet_count = count_after(@job, reduction) else return
  if sheet_count >= @sheet_count { return }

  if reduction.millimetres == most_millimetres(reduction.from) {
    for millimetres in 1..reduction.millimetres {
      @untried.push_back(Reduction { ..reduction, millimetres })
    }
  }

  saving = Saving { reduction, sheet_count }
  if @found.any(other => other.is_as_good_as(saving)) { return }
  @found.retain(other => not saving.is_as_good_as(other))
  @found.push(saving)
  @found.sort_by(each => (each.sheet_count, each.reduction.millimetres, each.reduction.places.size))
}

// Whether this saves as much as `other`, by taking no more off the same sizes or some of them.
fn Saving.is_as_good_as(self, other: Saving) -> Bool {
  @sheet_count <= other.sheet_count
    and @reduction.millimetres <= other.reduction.millimetres
    and @reduction.places.all(place => other.reduction.places.has(place))
}

// As in "Saves 2: 610 → 608 in 2 places, width of #1 Side, length of #4 Shelf". The number of
// places comes first, since the screen may not have room for them all.
pub fn Search.describe(self, saving: Saving) -> Text {
  reduction = saving.reduction
  places = @name_places(saving)
  var change = "{measure.show(reduction.from)} → {measure.show(reduction.to())}"
  if places.size > 1 { change.add(" in {places.size} places") }
  "Saves {@sheet_count - saving.sheet_count}: {change}, {places.join(", ")}"
}

// Each size that it changes, as in "width of #1 Side".
pub fn Search.name_places(self, saving: Saving) -> List<Text> {
  saving.reduction.places.map(place => "{place.dimension.name} of {@job.label(place.row)}")
}
