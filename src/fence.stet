// How often the saw's fence is set for a sheet. A setting is the size that a cut gives, whichever
// way the cut runs.
import ./measure { Length }
import ./sheet { Cut }

pub fn count_settings(cuts: [Cut]) -> Size {
  var fence: Length? = none, count = 0
  for cut in cuts {
    if fence != cut.size { count += 1 }
    fence = cut.size
  }

  count
}
