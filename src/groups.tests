import ./equivalence { Row }
import ./helpers { university }

fn courses(codes: Str) -> List<Course> {
  catalog = university()
  codes.words().map(code => catalog.courses.get(code) else panic("the example has that course"))
}

fn listing(codes: Str) -> Group { Group { name: "g", credits: 3, courses: courses(codes) } }

fn brought(spare: Str, listed: Str) -> List<Credits> {
  credits_brought(courses(spare), listing(listed), university().equivalences)
}

test "a pass fits each group that lists its course" {
  groups = [listing("CS310 CS360"), listing("CS360 HU100")]
  expect list_offers(courses("CS360 MA101 CS310"), groups, university().equivalences)
    == [[3, 3], [0, 0], [3, 0]]
}

test "a pass brings no more than it's worth, nor than the courses that pick it" {
  expect brought("CS101", "CS112") == [3]
  expect brought("CS101", "CS111 CS112") == [6]
  expect brought("CS101", "CS101 CS111 CS112") == [6]
  expect brought("CS111 CS112", "CS101") == [3, 3]
}

test "a merge needs all its parts, and a course picks only the passes that it needs" {
  expect brought("CS210", "CS250") == [0]
  expect brought("CS210 CS220", "CS250") == [3, 3]
  expect brought("MA130 MA120", "MA150") == [3, 0]
}

test "a chain of rows goes on past a course that the group lists" {
  chain = Table([Row { from: ["CS101"], to: ["CS310"] }, Row { from: ["CS310"], to: ["CS360"] }])
  expect credits_brought(courses("CS101"), listing("CS310 CS360"), chain) == [6]
}
