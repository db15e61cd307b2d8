// How often the saw's fence is set for a sheet. A setting is the size that a cut gives, whichever
// way the cut runs.
import ./cut_order
import ./measure { Length }
import ./sheet { Cut, Sheet }

// The first cut, and each whose setting differs from the one before.
spec fn settings_in(cuts: [Cut]) -> Int {
  range_list(0, cuts.size).count(at => at == 0 or cuts.get(at)?.size != cuts.get(at - 1)?.size)
}

pub fn count_settings(cuts: [Cut]) -> Size {
  claim result == settings_in(cuts)

  var fence: Length? = none, count = 0
  for done, cut in cuts {
    invariant fence == cuts.get(done - 1)?.size

    if fence != cut.size { count += 1 }
    fence = cut.size
  }

  count
}

// The same sheet, with the cuts at each setting brought together. The search only proposes an
// order, which is taken if it saves a setting.
pub fn arrange(sheet: Sheet) -> Sheet {
  claim settings_in(result.cuts) <= settings_in(sheet.cuts)
  claim result.is_like(sheet)

  arranged = sheet.reordered(cut_order.find(sheet.cuts)) else panic("the order can be cut")
  if count_settings(arranged.cuts) < count_settings(sheet.cuts) { arranged } else { sheet }
}
