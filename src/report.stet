// Writes advice as text for a student or an adviser.
import printf
import unicode
import ./advice { Advice, Alternative, Assessment, Cost }
import ./audit { Fate }
import ./editions { Amount }
import ./groups { Progress }
import ./history { Step }
import ./record { Pass }
import ./rights { Reason }

pub fn render(given: Advice) -> Text {
  var sections: List<Text> = [headline(given), history_section(given.history)]
  if given.binding is some(binding) { sections.push(binding_section(binding)) }
  if given.unused is some(passes) and not passes.is_empty() {
    sections.push(unused_section(passes))
  }

  for alternative in given.alternatives { sections.push(alternative_section(alternative)) }
  if given.alternatives.is_empty() and given.binding is not none {
    sections.push(line("No other edition is open."))
  }

  if given.no_edition_in is some(major) { sections.push(line("No edition of {major} is open.")) }

  sections.join("\n")
}

fn headline(given: Advice) -> Text {
  who = "{given.student}, enrolling in {given.major} for {given.term},"
  binding = given.binding else return line("{who} has no edition open in that major.")
  line("{who} is bound by {binding.edition}.")
}

fn history_section(steps: [Step]) -> Text {
  var rows = List<List<Text>>()
  for at, step in steps {
    var events = step.lost.map(loss => "lost {loss.edition} ({explain(loss.reason)})")
    is_break = at > 0 and steps[at - 1].is_continuous and not step.is_continuous
    if is_break { events.insert(0, "continuous enrollment ended") }
    if step.petition is some(edition) { events.push("granted {edition} by petition") }
    attendance = if at == steps.size - 1 { "enrolling" } else { step.attendance.name }
    rows.push([step.term, attendance, step.binding else "-", events.join("; ")])
  }

  line("History") + indented_table(rows)
}

table explain(reason: Reason) -> Str {
  :closed        => "it closed"
  :missed_terms  => "too many missed terms"
  :changed_major => "change of major"
  :switched      => "switched to a newer one"
}

fn binding_section(binding: Assessment) -> Text {
  line("Under {title(binding)}") + audit_lines(binding)
}

fn unused_section(passes: [Pass]) -> Text {
  line("With no edition")
    + indented_table(passes.map(pass => pass_row(pass, "unused: no edition is open")))
}

fn alternative_section(alternative: Alternative) -> Text {
  var text =
    line("Switching to {title(alternative.assessment)}") + audit_lines(alternative.assessment)
  if alternative.cost is some(cost) { text.add(cost_lines(cost)) }
  text
}

fn title(assessment: Assessment) -> Text {
  last_day = assessment.closes else return assessment.edition
  "{assessment.edition}, which closes on {last_day}"
}

fn audit_lines(assessment: Assessment) -> Text {
  found = assessment.audit
  var needs = found.missing.map(course => course.code)
  for group in found.groups {
    if group.credits_left > 0 { needs.push("{credits(group.credits_left)} of {group.name}") }
  }

  if found.elective_credits_left > 0 {
    needs.push("{credits(found.elective_credits_left)} of electives")
  }

  left = if needs.is_empty() {
    "nothing"
  } else {
    "{credits(found.credits_left)} ({needs.join(", ")})"
  }

  indented_table(found.outcomes.map(outcome => pass_row(outcome.pass, describe(outcome.fate))))
    + found.groups.map(group_line).join("")
    + line("  Still to earn: {left}")
}

fn group_line(group: Progress) -> Text {
  filled =
    "  {group.name}: {number(group.credits - group.credits_left)} of {credits(group.credits)}"
  if group.credits_left == 0 { return line(filled) }
  if group.choices.is_empty() { return line("{filled} (no course left)") }
  line("{filled} (choose from {group.choices.join(", ")})")
}

fn pass_row(pass: Pass, fate: Str) -> List<Text> {
  [pass.course.code, pass.course.title, pass.term, fate]
}

fn describe(fate: Fate) -> Text {
  match fate {
    :converted(conversion) => "converted: {conversion.counts_as.join(", ")}"
    :elective(kept) => {
      placed = kept.group else return "elective: {credits(kept.credits)}"
      free = if fate.free_credits() > 0 { ", {credits(fate.free_credits())} free" } else { "" }
      "elective: {credits(placed.credits)} in {placed.name}{free}"
    }
    :unused(unused) => match unused.reason {
      :repeat => "unused: already earned"
      :electives_full => "unused: no room among the electives"
    }
  }
}

fn cost_lines(cost: Cost) -> Text {
  line("  Cost of switching: {difference(cost.extra_credits)}")
    + list_line("Adds", cost.added.map(course => course.code))
    + list_line("Drops", cost.dropped.map(course => course.code))
    + list_line("Stops counting", cost.newly_unused.map(pass => pass.course.code))
}

fn difference(extra: Amount) -> Text {
  if extra == 0 { return "no extra credits" }
  if extra > 0 { "{credits(extra)} more" } else { "{credits(-extra)} fewer" }
}

fn credits(amount: Amount) -> Text {
  if amount == 1 { "1 credit" } else { "{number(amount)} credits" }
}

fn number(amount: Amount) -> Text { amount.text().without_trailing_zeros() }

fn list_line(label: Str, codes: [Text]) -> Text {
  if codes.is_empty() { "" } else { line("    {label}: {codes.join(", ")}") }
}

// Names come from files, so this and `format_table` keep their control characters off the terminal.
fn line(text: Str) -> Text { "{printf.replace_control_chars(text)}\n" }

fn indented_table(rows: [List<Text>]) -> Text {
  unicode.format_table(rows, []).lines().map(row => "  {row.trim_end()}\n").join("")
}
