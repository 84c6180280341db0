// Each letter is a course.
fn codes(letters: Str) -> List<Text> { letters.char_list().map(letter => "{letter}") }

fn row(from: Str, to: Str, one_is_enough: Bool = false) -> Row {
  Row { from: codes(from), to: codes(to), one_is_enough }
}

// Lists each credited course with the passes behind it, as in "A=A B=B X=AB".
fn carry(rows: [Row], passed: Str, required: Str = "") -> Text {
  passes = codes(passed)
  earned = Table(rows).carry(passes, codes(required))
  lines =
    earned.map((code, behind) => "{code}={behind.keys().sorted().map(at => passes[at]).join("")}")
  lines.sorted().join(" ")
}

test "a split course earns all of its parts, but the parts don't earn it" {
  expect carry([row("A", "XY")], "A") == "A=A X=A Y=A"
  expect carry([row("A", "XY")], "XY") == "X=X Y=Y"
}

test "a merged course needs both halves, and one half twice won't do" {
  expect carry([row("AB", "X")], "A") == "A=A"
  expect carry([row("AB", "X")], "BB") == "B=B"
  expect carry([row("AB", "X")], "AB") == "A=A B=B X=AB"
}

test "where the table says that one half is enough, only the first is spent" {
  expect carry([row("AB", "X", one_is_enough: true)], "B") == "B=B X=B"
  expect carry([row("AB", "X", one_is_enough: true)], "BA") == "A=A B=B X=B"
}

test "a pass is carried through a split and then a merge, whatever the order of the rows" {
  rows = [row("A", "PQ"), row("QB", "X")]
  expect carry(each(rows, rows.reversed()), "AB") == "A=A B=B P=A Q=A X=AB"
}

test "rows that lead in a circle earn nothing by themselves" {
  expect carry([row("A", "B"), row("B", "A")], "B") == "A=B B=B"
  expect carry([row("AB", "X"), row("X", "B")], "A") == "A=A"
}

test "a required course goes no further" {
  expect carry([row("A", "B"), row("B", "C")], "A", required: "BC") == "A=A B=A"
  expect carry([row("AB", "X")], "AB", required: "AX") == "A=A B=B"
}

// Writes the passes with each retake in lower case.
fn retakes(rows: [Row], passed: Str) -> Text {
  var found = ""
  for at, is_retake in Table(rows).retakes(codes(passed)) {
    code = codes(passed)[at]
    found.add(if is_retake { code.lower_ascii() } else { code })
  }

  found
}

test "earlier and later passes make a retake, but only in the rows' direction" {
  expect retakes([], "") == "" and retakes([], "AAA") == "Aaa"
  expect retakes([row("A", "XY")], "AXY") == "Axy"
  expect retakes([row("A", "XY")], "XYA") == "xyA"
  expect retakes([row("AB", "X")], "AXB") == "AxB"
  expect retakes([row("AB", "X")], "AX") == "AX"
}

test "of passes that give each other, the first is no retake" {
  expect retakes([row("A", "B"), row("B", "A")], "BAB") == "Bab"
  expect retakes([row("A", "XY"), row("XY", "A")], "XYA") == "XYa"
}

test "a retake is found through splits, merges and circles, whatever the order of the rows" {
  rows = [row("A", "PQ"), row("QB", "X"), row("X", "AY")]
  expect retakes(each(rows, rows.reversed()), "ABYX") == "AByx"
  expect retakes(each(rows, rows.reversed()), "BQAP") == "BQap"
}
