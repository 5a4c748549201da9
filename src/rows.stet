// The rows that the server saves. A form shows the message that follows each `where`.
import time

pub type Name = Text
  where not it.is_blank() and it.char_count() <= 60, "Enter a name of up to 60 characters."

// A quarter has one open survey, which belongs to the year of its replastering day.
pub data Quarter { name: Name, replastering: time.Date }

pub fn Quarter.year(self) -> Int { @replastering.year }
