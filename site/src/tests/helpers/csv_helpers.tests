// Ways to write the page's CSV briefly.

// `rows` have spaces between them.
pub fn csv_of(rows: Str) -> Text {
  "above_ms,up_to_ms,uploads,at_least,at_most\n" + rows.words().list().map(it => "{it}\n").join("")
}

pub const eu_rows = "0,1000,9000,9000,9000 1000,3000,1000,1000,1000 3000,inf,0,0,0"
pub const us_rows = "0,500,60,60,60 500,2000,20,20,20 2000,inf,20,20,20"

// An exact CSV with edges at 1 s and 3 s.
pub fn exact_csv(fast: Int, middling: Int, slow: Int) -> Text {
  csv_of(
    "0,1000,{fast},{fast},{fast} 1000,3000,{middling},{middling},{middling} 3000,inf,{slow},{slow},{slow}"
  )
}

pub const unfinished_csv = csv_of("0,1000,9000,9000,9000")

pub const small_csv = exact_csv(500, 0, 0)
pub const slow_csv = exact_csv(600, 100, 300)
pub const big_csv = exact_csv(9000, 1000, 0)
