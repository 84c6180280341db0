// All that another project can use of the library: what it passes in, and the advice that it gets.
pub module

import ./src/advice
import ./src/audit
import ./src/calendar
import ./src/catalog
import ./src/continuity
import ./src/editions
import ./src/equivalence
import ./src/groups
import ./src/history
import ./src/record
import ./src/report
import ./src/rights

// Advises a student who is enrolling in `term`. With `other_major`, the alternatives also have the
// editions that they would hold if this term named that major, in place of any major, switch or
// petition.
pub fn advise(university: Catalog, student: Record, term: Str, other_major: Text? = none) -> Advice
    fails RecordError | ForbiddenSwitch {
  advice.advise(university, student, term, other_major)
}

// Writes advice as text for a student or an adviser.
pub fn render(given: Advice) -> Text { report.render(given) }

// What the university supplies.
pub type Catalog = catalog.Catalog
pub type Draft = catalog.Draft
pub type Calendar = calendar.Calendar
pub type Term = calendar.Term
pub type Rules = continuity.Rules
pub type MajorChange = continuity.MajorChange
pub type Course = editions.Course
pub type Amount = editions.Amount
pub type Credits = editions.Credits
pub type DraftEdition = catalog.DraftEdition
pub type Edition = editions.Edition
pub type DraftGroup = catalog.DraftGroup
pub type Group = editions.Group
pub type Row = equivalence.Row
pub type Codes = equivalence.Codes

// What a student did.
pub type Record = record.Record
pub type RecordedTerm = record.RecordedTerm
pub type Attendance = continuity.Attendance

// The advice.
pub type Advice = advice.Advice
pub type Step = history.Step
pub type Loss = history.Loss
pub type Reason = rights.Reason
pub type Assessment = advice.Assessment
pub type Audit = audit.Audit
pub type Outcome = audit.Outcome
pub type Pass = record.Pass
pub type Fate = audit.Fate
pub type Conversion = audit.Conversion
pub type Elective = audit.Elective
pub type Placement = groups.Placement
pub type Unused = audit.Unused
pub type Waste = audit.Waste
pub type Progress = groups.Progress
pub type Alternative = advice.Alternative
pub type Cost = advice.Cost

// Why a catalog or a record is refused.
pub type CalendarError = calendar.CalendarError
pub type CatalogError = catalog.CatalogError
pub type GroupFault = catalog.GroupFault
pub type RecordError = record.RecordError
pub type Clash = record.Clash
pub type Obstacle = editions.Obstacle
pub type ForbiddenSwitch = history.ForbiddenSwitch
