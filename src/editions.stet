// Courses, and the editions of a major's curriculum that require them.
import json { Json }
import time { Date }

pub type Amount = Decimal(2)
pub type Credits = Amount where it >= 0

// A code names one version of a course, for all time.
pub data Course { code: Text, title: Text = "", credits: Credits }

pub Course is Json

pub data Edition {
  name: Text,
  major: Text,
  opens: Date,
  closes: Date? = none,  // The last day on which a term can start under this edition.
  required: List<Course> = [],
  elective_credits: Credits = 0,
}
