import ./helpers { date }

fn term(name: Str, starts: Str) -> Term { Term { name, starts: date(starts) } }

test "terms are ordered by their first day, and found by name" {
  calendar = Calendar([term("fall", "2020-09-01"), term("spring", "2020-01-15")])
  expect calendar.terms.map(listed => listed.name) == ["spring", "fall"]
  expect calendar.position("fall") == 1
  expect calendar.position("winter") is none
}

test "terms that can't be told apart or ordered are refused" {
  fall = term("fall", "2020-09-01")
  expect Calendar([fall, term("fall", "2021-09-01")]) fails :repeated_term("fall")
  expect Calendar([fall, term("autumn", "2020-09-01")]) fails :same_start("fall", "autumn")
}
