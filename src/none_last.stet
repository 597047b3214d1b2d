// Sort keys for what may be missing, such as a match's date. They put none after every value.
import time { Date }

pub data SortKey { is_none: Bool, value: Int }

pub SortKey is Ordered

pub fn number(value: Int?) -> SortKey { SortKey { is_none: value is none, value: value else 0 } }

pub fn date(value: Date?) -> SortKey { number(value?.day_number()) }

expect number(-1) < number(0) and number(Int.max_value()) < number(none)
expect date(Date.parse("2027-12-31")) < date(Date.parse("2028-01-01"))
expect date(Date.parse("9999-12-31")) < date(none)
