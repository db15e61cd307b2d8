// How often the saw's fence is set for a sheet. A setting is the size that a cut gives, whichever
// way the cut runs.
import ./cut_order
import ./measure { Length }
import ./sheet { Cut, Sheet }

pub fn count_settings(cuts: [Cut]) -> Size {
  var fence: Length? = none, count = 0
  for cut in cuts {
    if fence != cut.size { count += 1 }
    fence = cut.size
  }

  count
}

// The same sheet, with the cuts at each setting brought together. The search only proposes an
// order, which is taken if it saves a setting.
pub fn arrange(sheet: Sheet) -> Sheet {
  arranged = sheet.reordered(cut_order.find(sheet.cuts)) else panic("the order can be cut")
  if count_settings(arranged.cuts) < count_settings(sheet.cuts) { arranged } else { sheet }
}
