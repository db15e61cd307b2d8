// Generated names, made of the printed list's own words and marks, and a few ordinary ones.

pub table Fragment | text: Str {
  door             | "Cánh tủ"
  inches           | "24\""
  space            | " "
  board            | "board B"
  offcut           | "offcut 600 × 400"
  rest             | "rest: #2"
  and_rest         | "; rest: "
  part             | "#1"
  arrow            | "→ "
  cut              | "1.  A  2440 × 1220  rip at 600  "
  pattern          | "Pattern 1 of 1: 2 sheets"
  too_large        | "TOO LARGE"
  place            | ", width of #1"
  open_quote       | "“"
  close_quote      | "”"
}

pub type Fragments = List<Fragment> where it.size <= 4

pub fn spell(name: Fragments) -> Text { name.map(fragment => fragment.text).join("") }
