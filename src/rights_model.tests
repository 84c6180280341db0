// Compares the editions that `advise` offers, and its history, with a slow, plain model that shares
// none of its code. There's one term a year, from year 0, and every fourth one is optional.
import random
import ./advice { Advice, advise }
import ./calendar { Term }
import ./catalog { Catalog, Draft, DraftEdition }
import ./continuity { Attendance, MajorChange, Rules }
import ./editions { Obstacle }
import ./helpers { day_in, offered, student }
import ./history { ForbiddenSwitch, Loss, Step }
import ./record { RecordedTerm }
import ./rights { Reason }

// An edition, with years in place of dates.
data ModelEdition { name: Text, major: Text, opens: Int, closes: Int }

const model_editions: List<ModelEdition> = [
  ModelEdition { name: "a0", major: "a", opens: 0, closes: 7 },
  ModelEdition { name: "b1", major: "b", opens: 1, closes: 99 },
  ModelEdition { name: "a2", major: "a", opens: 2, closes: 4 },
  ModelEdition { name: "b3", major: "b", opens: 3, closes: 9 },
  ModelEdition { name: "a6", major: "a", opens: 6, closes: 99 },
]

type Few = Int where 0 <= it <= 3
type EditionIndex = Int where 0 <= it <= 4

type Action =
  | enroll
  | take_leave
  | vanish
  | change_major
  | choose(EditionIndex)
  | change_and_choose(EditionIndex)
  | petition(EditionIndex)
  | change_and_petition(EditionIndex)

type Actions = List<Action> where it.size <= 14

fn is_summer(year: Int) -> Bool { year % 4 == 3 }

fn catalog_with(rules: Rules) -> Catalog {
  terms = List.filled_by(16, year => Term {
    name: "{year}",
    starts: day_in(year),
    optional: is_summer(year),
  })

  drafts = model_editions.map(edition => DraftEdition {
    name: edition.name,
    major: edition.major,
    opens: day_in(edition.opens),
    closes: day_in(edition.closes),
  })

  Catalog(Draft { terms, rules, courses: [], editions: drafts.reversed() })
}

// `attendance` has a letter for each term since continuous enrollment began, with A for a missed
// one.
data Model {
  major: Text = "a",
  attendance: Text = "",
  barred: Set<Text> = Set(),
  first_year: Int? = none,
}

fn outdated_in(year: Int) -> List<Text> {
  model_editions
    .filter(older => {
      model_editions.any(newer => newer.major == older.major and older.opens < newer.opens <= year)
    })
    .map(older => older.name)
}

fn Model.bar_outdated(edit self, year: Int) { @barred.extend(outdated_in(year)) }

// Says why no dean could grant this to a student who first enrolled in `first_year`.
fn ModelEdition.obstacle(self, year: Int, first_year: Int) -> Obstacle? {
  if @closes < year { return :closed }
  if year < @opens { return :not_opened }
  if outdated_in(first_year).has(@name) { :replaced } else { none }
}

// Lifts the bar on all that was current when the edition opened, or came later, except for what was
// replaced before the student started.
fn Model.grant(edit self, granted: ModelEdition) {
  too_old = outdated_in(granted.opens) + outdated_in(@first_year else panic("they've enrolled"))
  @barred.retain(name => too_old.has(name))
}

fn Model.open(self, year: Int) -> List<Text> {
  if @attendance.is_empty() { return [] }
  model_editions
    .filter(edition => edition.major == @major and edition.opens <= year <= edition.closes)
    .map(edition => edition.name)
    .filter(name => not @barred.has(name))
}

// Takes one term's action, and returns the record's line for it.
fn Model.act(edit self, action: Action, year: Int, rules: Rules) -> RecordedTerm {
  term = "{year}"
  if action is :take_leave {
    if not @attendance.is_empty() { @attendance.add("L") }
    return RecordedTerm { term, status: :leave }
  }

  if action is :vanish {
    if not @attendance.is_empty() and not is_summer(year) { @attendance.add("A") }
    is_too_many = @attendance.count("A") > (rules.max_missed_in_total else 99)
    if is_too_many or @attendance.contains("A".repeat(rules.max_missed_in_a_row + 1)) {
      @attendance = ""
    }

    return RecordedTerm { term, status: :absent }
  }

  is_change = action is :change_major | :change_and_choose(_) | :change_and_petition(_)
  if is_change {
    @major = if @major == "a" { "b" } else { "a" }
  }

  if @attendance.is_empty() or is_change and rules.on_major_change is :restart {
    @bar_outdated(year)
  }

  @attendance.add("E")
  if @first_year is none { @first_year = year }
  RecordedTerm { term, major: @major }
}

// Lists what was open in the year before, under `earlier`, and no longer is.
fn Model.losses(self, earlier: Model, year: Int) -> List<Loss> {
  lost = model_editions.filter(edition => {
    earlier.open(year - 1).has(edition.name) and not @open(year).has(edition.name)
  })

  lost.map(edition => {
    reason: Reason = if edition.closes < year {
      :closed
    } else if @attendance.is_empty() {
      :missed_terms
    } else if edition.major != @major {
      :changed_major
    } else {
      :switched
    }

    Loss { edition: edition.name, reason }
  })
}

fn Model.step(self, earlier: Model, year: Int, attendance: Attendance) -> Step {
  Step {
    term: "{year}",
    attendance,
    major: @major,
    is_continuous: not @attendance.is_empty(),
    binding: @open(year).first(),
    lost: @losses(earlier, year),
  }
}

// Asks for advice about the student's own major, and then about the other one too.
fn expect_advice(
  catalog: Catalog,
  lines: [RecordedTerm],
  year: Int,
  earlier: Model,
  model: Model,
  history: [Step],
) {
  given = advise(catalog, student(lines.reversed()), "{year}")
  expect given.major == model.major and given.history == history
  expect offered(given) == model.open(year)
  expect (given.unused is not none) == model.open(year).is_empty()
  expect advise(catalog, student(lines), "{year}", model.major) == given

  // The other major takes the place of whatever the student did this year.
  var changed = copy earlier
  _ = changed.act(
    if earlier.major == model.major { :change_major } else { :enroll },
    year,
    catalog.rules,
  )
  wider = advise(catalog, student(lines), "{year}", changed.major)
  expect offered(wider) == model.open(year) + changed.open(year)
  expect Advice { ..wider, alternatives: given.alternatives, no_edition_in: none } == given
  expect wider.no_edition_in == if changed.open(year).is_empty() { changed.major } else { none }

  // It offers just what the student would get by really enrolling in it.
  enrolled = lines[..year] + [RecordedTerm { term: "{year}", major: changed.major }]
  expect offered(wider) == offered(given) + offered(advise(catalog, student(enrolled), "{year}"))
}

test "the editions held and lost, and the reasons, match a model" (
  actions: Actions,
  in_a_row: Few,
  in_total: Few?,
  on_major_change: MajorChange,
) {
  rules = Rules { max_missed_in_a_row: in_a_row, max_missed_in_total: in_total, on_major_change }
  catalog = catalog_with(rules)
  var model = Model {}, lines = List<RecordedTerm>(), history = List<Step>()
  for year, action in actions + [Action.enroll] {
    earlier = copy model
    var line = model.act(action, year, rules)
    if action is :choose(index) | :change_and_choose(index) {
      chosen = model_editions[index]
      switch = RecordedTerm { ..line, switch_to: chosen.name }
      if model.open(year).has(chosen.name) {
        model.bar_outdated(chosen.opens)
        line = switch
      } else {
        expect advise(catalog, student(lines + [switch]), line.term) fails ForbiddenSwitch { .. }
      }
    }

    if action is :petition(index) | :change_and_petition(index) {
      granted = model_editions[index]
      petition = RecordedTerm { ..line, petition: granted.name }
      asked = student(lines + [petition])
      if granted.major != model.major {
        expect advise(catalog, asked, line.term) fails :petition_outside_major(_, _)
      } else if granted.obstacle(year, model.first_year else year) is some(obstacle) {
        expect advise(catalog, asked, line.term) fails :cannot_be_granted(
          line.term, granted.name, obstacle,
        )
      } else {
        model.grant(granted)
        expect model.open(year).has(granted.name)
        line = petition
      }
    }

    lines.push(line)
    if history.is_empty() and line.status is not :enrolled { continue }
    step = Step { ..model.step(earlier, year, line.status), petition: line.petition }
    if line.status is :enrolled {
      expect_advice(catalog, lines, year, earlier, model, history + [step])
    } else {
      // Whoever asks about a term is taken to enroll in it.
      var back = copy earlier
      _ = back.act(:enroll, year, rules)
      expect_advice(
        catalog,
        lines,
        year,
        earlier,
        back,
        history + [back.step(earlier, year, :enrolled)],
      )
    }

    history.push(step)
  }
}

test "taking leave in place of a missed term never costs an edition" (
  is_enrolled: [Bool; 10],
  is_excused: [Bool; 10],
  in_a_row: Few,
  in_total: Few?,
) {
  catalog = catalog_with(Rules { max_missed_in_a_row: in_a_row, max_missed_in_total: in_total })
  var plain: List<RecordedTerm> = [RecordedTerm { term: "1", major: "b" }]
  var leave = List<RecordedTerm>()
  for at in 0..10 {
    term = "{at + 2}"
    if is_enrolled[at] {
      plain.push(RecordedTerm { term })
    } else if is_excused[at] {
      leave.push(RecordedTerm { term, status: :leave })
    }
  }

  with_leave = offered(advise(catalog, student(plain + leave), "12"))
  expect offered(advise(catalog, student(plain), "12")).all(name => with_leave.has(name))
}

// Any missed term is a break here, so that a petition often has something to give back.
test "a petition changes no earlier step, and costs no edition, whatever other petitions there are" (
  seed: u64,
  on_major_change: MajorChange,
) {
  catalog = catalog_with(Rules { max_missed_in_a_row: 0, on_major_change })
  var rng = random.new(seed), lines = List<RecordedTerm>()
  first_year = rng.below(4)
  for year in first_year..10 {
    if not lines.is_empty() and rng.below(3) == 0 { continue }
    edition = model_editions[rng.below(model_editions.size)]
    lines.push(RecordedTerm { term: "{year}", major: edition.major })
    if rng.below(3) > 0 and edition.obstacle(year, first_year) is none {
      lines[lines.size - 1].petition = edition.name
    }
  }

  for at, granted in lines {
    if granted.petition is none { continue }
    var without = copy lines
    without[at].petition = none
    for line in lines[at..] {
      other_major = if line.major == "a" { "b" } else { "a" }
      plain = advise(catalog, student(without), line.term, other_major)
      given = advise(catalog, student(lines), line.term, other_major)
      expect offered(plain).all(name => offered(given).has(name))

      end = given.history.find_where(step => step.term == granted.term) else panic("it's enrolled")
      expect given.history[..end] == plain.history[..end]
    }
  }
}
