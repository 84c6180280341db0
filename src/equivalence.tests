// Each letter is a course.
fn codes(letters: Str) -> List<Text> { letters.char_list().map(letter => "{letter}") }

fn row(from: Str, to: Str, one_is_enough: Bool = false) -> Row {
  Row { from: codes(from), to: codes(to), one_is_enough }
}

// Lists each required course that's credited with the passes behind it, as in "A=A X=AB".
fn carry(rows: [Row], passed: Str, required: Str) -> Text {
  passes = codes(passed)
  earned = Table(rows).carry(passes, wanted: codes(required), required: codes(required))
  lines =
    earned.map((code, behind) => "{code}={behind.keys().sorted().map(at => passes[at]).join("")}")
  lines.sorted().join(" ")
}

// The same of every course that's credited, if each were the only one required.
fn carry_to_each(rows: [Row], passed: Str) -> Text {
  codes("ABCPQXY").map(code => carry(rows, passed, code)).filter(line => line != "").join(" ")
}

test "a split course earns all of its parts, but the parts don't earn it" {
  expect carry_to_each([row("A", "XY")], "A") == "A=A X=A Y=A"
  expect carry_to_each([row("A", "XY")], "XY") == "X=X Y=Y"
}

test "a merged course needs both halves, and one half twice won't do" {
  expect carry_to_each([row("AB", "X")], "A") == "A=A"
  expect carry_to_each([row("AB", "X")], "BB") == "B=B"
  expect carry_to_each([row("AB", "X")], "AB") == "A=A B=B X=AB"
}

test "where the table says that one half is enough, only the first is spent" {
  expect carry_to_each([row("AB", "X", one_is_enough: true)], "B") == "B=B X=B"
  expect carry_to_each([row("AB", "X", one_is_enough: true)], "BA") == "A=A B=B X=B"
}

test "a pass is carried through a split and then a merge, whatever the order of the rows" {
  rows = [row("A", "PQ"), row("QB", "X")]
  expect carry_to_each(each(rows, rows.reversed()), "AB") == "A=A B=B P=A Q=A X=AB"
}

test "rows that lead in a circle earn nothing by themselves" {
  expect carry_to_each([row("A", "B"), row("B", "A")], "B") == "A=B B=B"
  expect carry_to_each([row("AB", "X"), row("X", "B")], "A") == "A=A"
}

test "a required course goes no further" {
  expect carry([row("A", "B"), row("B", "C")], "A", required: "BC") == "B=A"
  expect carry([row("AB", "X")], "AB", required: "AX") == "A=A"
}

test "the passes spent are the first that will do, and needn't be the fewest" {
  expect carry([row("AB", "X"), row("C", "X")], "ABC", required: "X") == "X=AB"
  expect carry([row("ABP", "X"), row("CP", "X")], "ABCP", required: "X") == "X=ABP"
}

test "each required course is judged by itself" {
  expect carry([row("A", "X"), row("B", "XY")], "AB", required: "XY") == "X=A Y=B"
}

// Writes the passes with each retake in lower case.
fn retakes(rows: [Row], passed: Str) -> Text {
  var found = ""
  for at, is_retake in Table(rows).retakes(codes(passed)) {
    code = codes(passed)[at]
    found.add(if is_retake { code.lower_ascii() } else { code })
  }

  found
}

test "earlier and later passes make a retake, but only in the rows' direction" {
  expect retakes([], "") == "" and retakes([], "AAA") == "Aaa"
  expect retakes([row("A", "XY")], "AXY") == "Axy"
  expect retakes([row("A", "XY")], "XYA") == "xyA"
  expect retakes([row("AB", "X")], "AXB") == "AxB"
  expect retakes([row("AB", "X")], "AX") == "AX"
}

test "of passes that give each other, the first is no retake" {
  expect retakes([row("A", "B"), row("B", "A")], "BAB") == "Bab"
  expect retakes([row("A", "XY"), row("XY", "A")], "XYA") == "XYa"
}

test "a retake is found through splits, merges and circles, whatever the order of the rows" {
  rows = [row("A", "PQ"), row("QB", "X"), row("X", "AY")]
  expect retakes(each(rows, rows.reversed()), "ABYX") == "AByx"
  expect retakes(each(rows, rows.reversed()), "BQAP") == "BQap"
}
