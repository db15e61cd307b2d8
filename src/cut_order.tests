import random
import ./fence
import ./measure { Dimension, Mm, Shape }
import ./sheet { Rect, Sheet }

// Each is the piece that's cut, the way that it's cut and the setting.
fn sawn(cuts: [(Size, Dimension, Length)]) -> Sheet {
  var sheet = Sheet.new(Shape { length: 2440, width: 1220 }, 3.2)
  for (from, dimension, size) in cuts { _ = sheet.cut(from, dimension, size) }
  sheet
}

test "a setting is put off until all of its boards are there" {
  sheet = sawn([(0, :width, 500), (1, :length, 700), (0, :width, 300), (3, :length, 700)])
  expect find(sheet.cuts) == [0, 2, 1, 3]
}

test "a cut isn't made out of turn for nothing" {
  sheet = sawn([(0, :width, 600), (1, :length, 300), (1, :length, 600), (0, :width, 600)])
  expect find(sheet.cuts) == [0, 1, 2, 3]
}

test "a cut is made out of turn to save a setting" {
  sheet = sawn([
    (0, :width, 600),
    (1, :length, 300),
    (1, :length, 600),
    (0, :width, 600),
    (4, :length, 300),
  ])
  expect find(sheet.cuts) == [0, 3, 1, 4, 2]
}

// A sheet that's cut at random, at so few settings that they get in each other's way.
fn drawn_sheet(seed: u64, cut_count: Int, setting_count: Int) -> Sheet {
  var rng = random.new(seed), sheet = sawn([])
  while sheet.cuts.size < cut_count {
    from = rng.below(sheet.pieces.size)
    dimension = Dimension.all[rng.below(2)]
    size = Mm.units(2000 + 500 * rng.below(setting_count))
    if size < sheet.pieces[from].rect.shape.along(dimension) {
      _ = sheet.cut(from, dimension, size)
    }
  }

  sheet
}

// A slow model, which tries every order a cut at a time. It knows nothing of the pieces' numbers: a
// cut waits for each cut whose board has its own inside it.
type Model { cuts: [Cut], keeps_turns: Bool, known: Map<(List<Size>, Length?), Int> = Map() }

fn covers(outer: Rect, inner: Rect) -> Bool {
  outer.x <= inner.x
    and outer.y <= inner.y
    and inner.x + inner.shape.length <= outer.x + outer.shape.length
    and inner.y + inner.shape.width <= outer.y + outer.shape.width
}

fn Model.can_make(self, index: Size, left: [Size]) -> Bool {
  left.all(other => {
    is_turn_before = other < index and @cuts[other].size == @cuts[index].size
    other == index
      or not (covers(@cuts[other].board, @cuts[index].board) or (@keeps_turns and is_turn_before))
  })
}

// The fewest times that the fence has to be moved from where it is, to make the cuts that are left.
fn Model.fewest(edit self, left: List<Size>, setting: Length?) -> Int {
  if @known.get((left, setting)) is some(count) { return count }

  var fewest = left.size
  for index in left {
    if @can_make(index, left) { fewest = min(fewest, @fewest_from(index, left, setting)) }
  }

  @known[(left, setting)] = fewest
  fewest
}

fn Model.fewest_from(edit self, index: Size, left: [Size], setting: Length?) -> Int {
  size = @cuts[index].size
  @fewest(left.filter(other => other != index), size) + if setting == size { 0 } else { 1 }
}

fn Model.all(self) -> List<Size> { List.filled_by(@cuts.size, index => Size(index)) }

// The fence stays while there's a cut for it, and then goes to the first cut that costs nothing.
fn Model.best_order(edit self) -> List<Size> {
  var order = List<Size>(), left = @all(), setting: Length? = none
  while not left.is_empty() {
    fewest = @fewest(left, setting)
    possible = left.filter(index => @can_make(index, left))
    next = possible.first_where(index => @cuts[index].size == setting)
      else possible.first_where(index => @fewest_from(index, left, setting) == fewest)
      else panic("some cut is the best")
    order.push(next)
    left.retain(index => index != next)
    setting = @cuts[next].size
  }

  order
}

type CutCount = Int where 0 <= it <= 13
type SettingCount = Int where 2 <= it <= 5

test "no order has fewer settings, and the sheet's own is kept to otherwise" (
  seed: u64,
  cut_count: CutCount,
  setting_count: SettingCount,
) {
  sheet = drawn_sheet(seed, cut_count, setting_count)
  order = find(sheet.cuts)
  var free = Model { cuts: sheet.cuts, keeps_turns: false }
  fewest = free.fewest(free.all(), none)
  expect fence.count_settings((try sheet.reordered(order)).cuts) == fewest

  var in_turn = Model { cuts: sheet.cuts, keeps_turns: true }
  if in_turn.fewest(in_turn.all(), none) == fewest { expect order == in_turn.best_order() }
}

test "with too many plans to follow, the order can still be cut" (seed: u64, steps: u16) {
  sheet = drawn_sheet(seed, 60, 12)
  expect sheet.reordered(find(sheet.cuts, steps)) is not none
}
