// Searches for an order of a sheet's cuts that has the fence set as seldom as possible.
//
// A cut has to wait for the one that leaves its board, so it can pay to put a setting off until all
// of its boards are there. Each round adds one setting to each plan, in every way that could help,
// so the first plan to be finished has the fewest. Only when there are too many plans to follow are
// the less promising ones dropped. That goes by counts and not by time, so a sheet always gets the
// same order.
import ./measure { Length }
import ./sheet { Cut }

// A step is one cut weighed for one plan.
const max_steps = 1_000_000

// Cuts are known by their indexes. `parents` has the cut that leaves each one's board, and
// `by_size` has the cuts at each setting, in turn. `visits` has how often the fence has to come to
// a cut's setting, at the least, for that cut and those that wait for it.
type Search {
  cuts: [Cut],
  parents: List<Size?>,
  by_size: Map<Length, List<Size>>,
  visits: List<Size>,
  // No order has fewer settings than this.
  fewest: Int,
}

// How good a plan is, and the lower the better. However it's finished, it has at least this many
// `settings` in all. `jumps` counts the cuts that it makes ahead of an earlier one at their
// setting.
data Outlook { settings: Int, jumps: Int }

type Plan { order: List<Size>, is_made: List<Bool>, outlook: Outlook }

// One more setting for the plan with this index, and the cuts that are made at it.
data Move { plan: Size, run: List<Size>, outlook: Outlook }

// Returns the cuts' indexes. Of the orders with the fewest settings, this one keeps the cuts at
// each setting in turn if any does, and then has the settings go by their first cuts.
pub fn find(cuts: [Cut], steps: Int = max_steps) -> List<Size> {
  if cuts.is_empty() { return [] }

  search = Search.new(cuts)
  ideal = Outlook { settings: search.fewest, jumps: 0 }
  start = Plan { order: [], is_made: List.filled(cuts.size, false), outlook: ideal }

  // Following a single plan often finds one that can't be bettered, and otherwise sets the bar.
  quick = search.finish(start, 1, cuts.size) else panic("no plan has more settings than cuts")
  max_plans = steps / (cuts.size * quick.outlook.settings)
  if quick.outlook == ideal or max_plans <= 1 { return quick.order }
  (search.finish(start, max_plans, quick.outlook.settings) else quick).order
}

fn Search.new(cuts: [Cut]) -> Search {
  var parents = List<Size?>(), by_size = Map<Length, List<Size>>()
  var last_cut_of = Map<Size, Size>()
  for index, cut in cuts {
    parents.push(last_cut_of.get(cut.from))
    last_cut_of[cut.from] = index
    last_cut_of[cut.made] = index
    by_size.get_or_insert(cut.size, []).push(index)
  }

  visits = count_visits(cuts, parents)
  fewest = by_size.values().sum(at_size => visits_for(at_size, visits))
  Search { cuts, parents, by_size, visits, fewest }
}

// The fence has to come back to a setting if a cut at another lies between two of its cuts.
fn count_visits(cuts: [Cut], parents: [Size?]) -> List<Size> {
  var visits: List<Size> = List.filled(cuts.size, 1)
  for index, cut in reverse cuts {
    var above = parents[index]
    while above is some(other) and cuts[other].size != cut.size { above = parents[other] }
    same = above else continue
    returns = if above == parents[index] { 0 } else { 1 }
    visits[same] = max(visits[same], visits[index] + returns)
  }

  visits
}

// The fewest times that the fence has to be set for these cuts, which are all of one size.
fn visits_for(indexes: [Size], visits: [Size]) -> Size {
  indexes.map(index => visits[index]).max() else 0
}

// Follows up to `max_plans` at a time. Returns none if they all take more than `max_settings`.
fn Search.finish(self, start: Plan, max_plans: Int, max_settings: Int) -> Plan? {
  var plans: List<Plan> = [start]
  while not plans.is_empty() {
    if plans.first_where(plan => plan.order.size == @cuts.size) is some(plan) { return plan }
    plans = @next_plans(plans, max_plans, max_settings)
  }

  none
}

// The best plans that have one more setting than these. Both are in the order of their cuts, and
// the sort is stable, so a tie goes to the plan that keeps to the sheet's own order the longest.
fn Search.next_plans(self, plans: [Plan], max_plans: Int, max_settings: Int) -> List<Plan> {
  var moves = List<Move>()
  for index, plan in plans { moves.append(@moves(plan, index)) }
  moves.retain(move => move.outlook.settings <= max_settings)
  moves.sort_by(move => {
    // Of the plans that already need extra settings, those that have got furthest tend to end best.
    made = plans[move.plan].order.size + move.run.size
    lead = if move.outlook.settings > @fewest { made } else { 0 }
    (move.outlook.settings, -lead, move.outlook.jumps)
  })

  var next = List<Plan>(), seen = Set<List<Bool>>()
  for move in moves {
    var is_made = plans[move.plan].is_made
    for index in move.run { is_made[index] = true }
    if seen.has(is_made) { continue }

    seen.add(is_made)
    next.push(Plan { order: plans[move.plan].order + move.run, is_made, outlook: move.outlook })
    if next.size == max_plans { break }
  }

  next.sorted_by(plan => plan.order[..])
}

// The settings that are worth trying next, by their first cuts.
fn Search.moves(self, plan: Plan, plan_index: Size) -> List<Move> {
  is_ready = @ready_cuts(plan)
  var moves = List<Move>(), tried = Set<Length>()
  for first, cut in @cuts {
    if not is_ready[first] or tried.has(cut.size) { continue }
    tried.add(cut.size)

    waiting = @by_size[cut.size].filter(index => not plan.is_made[index])
    ready = waiting.filter(index => is_ready[index])
    in_turn = waiting.find_where(index => not is_ready[index]) else waiting.size

    // This counts the move itself, and none of the later visits to its setting.
    settings = plan.outlook.settings + 1 - visits_for(waiting, @visits)
    if in_turn > 0 {
      outlook = Outlook {
        ..plan.outlook,
        settings: settings + visits_for(waiting[in_turn..], @visits),
      }

      moves.push(Move { plan: plan_index, run: waiting[..in_turn], outlook })
    }

    if ready.size > in_turn {
      blocked = waiting.filter(index => not is_ready[index])
      outlook = Outlook {
        settings: settings + visits_for(blocked, @visits),
        jumps: plan.outlook.jumps + ready.size - in_turn,
      }

      moves.push(Move { plan: plan_index, run: ready, outlook })
    }

    // Nothing is gained by putting off a setting that can be finished now.
    if in_turn == waiting.size { break }
  }

  moves
}

// Whether each cut is still to be made, and waits for none at another setting.
fn Search.ready_cuts(self, plan: Plan) -> List<Bool> {
  var is_ready = List.filled(@cuts.size, false)
  for index, cut in @cuts {
    is_ready[index] = not plan.is_made[index] and match @parents[index] {
      none => true
      some(parent) => plan.is_made[parent] or (is_ready[parent] and @cuts[parent].size == cut.size)
    }
  }

  is_ready
}
