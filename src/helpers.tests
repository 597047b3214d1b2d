// What the tests of several modules share.
import time { Date }

pub fn day(text: Str) -> Date { Date.parse(text) else panic("a test has a bad date") }
