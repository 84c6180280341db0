// Courses, and the editions of a major's curriculum that require them.
import json { Json }
import time { Date }

pub type Amount = Decimal(2)
pub type Credits = Amount where it >= 0

// A code names one version of a course, for all time.
pub data Course { code: Text, title: Text = "", credits: Credits }

pub Course is Json

// So many credits from these courses.
pub data Group { name: Text, credits: Credits, courses: List<Course> }

pub data Edition {
  name: Text,
  major: Text,
  opens: Date,
  closes: Date? = none,    // The last day on which a term can start under this edition.
  replaced: Date? = none,  // The day on which the major's next edition opens.
  required: List<Course> = [],
  groups: List<Group> = [],
  elective_credits: Credits = 0,  // The free electives, on top of the groups.
} where replaced is none or replaced is some(day) and opens < day

pub fn Edition.is_closed(self, day: Date) -> Bool { @closes is some(last_day) and last_day < day }

pub spec fn have_own_names(groups: [Group]) -> Bool {
  every at, group in groups {
    every earlier in groups[..at] { earlier.name != group.name }
  }
}
