// Courses, and the editions of a major's curriculum that require them.
import json { Json }
import time { Date }

pub type Amount = Decimal(2)
pub type Credits = Amount where it >= 0

// A code names one version of a course, for all time.
pub data Course { code: Text, title: Text = "", credits: Credits }

pub Course is Json

// So many credits from these courses.
pub data Group { name: Text, credits: Credits, courses: List<Course> }

pub data Edition {
  name: Text,
  major: Text,
  opens: Date,
  closes: Date? = none,    // The last day on which a term can start under this edition.
  replaced: Date? = none,  // The day on which the major's next edition opens.
  required: List<Course> = [],
  groups: List<Group> = [],
  elective_credits: Credits = 0,  // The free electives, on top of the groups.
} where replaced is none or replaced is some(day) and opens < day

pub fn Edition.is_closed(self, day: Date) -> Bool { @closes is some(last_day) and last_day < day }

// Why a student can't hold an edition of their own major.
pub type Obstacle = closed | not_opened | replaced

Obstacle is Shown {
  fn text(self) -> Text {
    match self {
      :closed => "it has closed"
      :not_opened => "it hasn't opened"
      :replaced => "it was replaced before the student started"
    }
  }
}

// What keeps the edition from a student whose rights run from `since`, in a term that starts
// `today`.
pub fn Edition.obstacle(self, today: Date, since: Date) -> Obstacle? {
  if @is_closed(today) { return :closed }
  if today < @opens { return :not_opened }
  if @replaced is some(day) and day <= since { :replaced } else { none }
}

pub spec fn have_own_names(groups: [Group]) -> Bool {
  every at, group in groups {
    every earlier in groups[..at] { earlier.name != group.name }
  }
}
