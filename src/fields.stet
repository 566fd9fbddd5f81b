// Values that several routes read from a request.
import time { Date }
import unicode
import server/owned

pub type Name = Text
  where not unicode.trim(it).is_empty() and it.char_count() <= 200,
    "must have 1 to 200 characters, and not be blank"

pub type Remark = Text
  where not unicode.trim(it).is_empty() and it.char_count() <= 2_000,
    "must have 1 to 2,000 characters, and not be blank"

pub type MemberId = Text where not it.is_empty(), "can't be empty"

// No console is older, and Postgres has no year 0.
pub type Day = Date where it.year >= 1970, "can't be before 1970"

// A list's `after` and `limit`.
pub type Paging = owned.Wanted<100>

// Days begin at midnight UTC.
pub fn today() -> Date { time.date(Clock.now()) }
