import time { Date }

pub fn date(text: Str) -> Date { Date.read(text) else panic("a test's date is valid") }
