// Short ways to write dates and periods in tests.
import time { Date }
import ./calendar { Period }

pub fn on(text: Str) -> Date { Date.parse(text) else panic("a test's date is valid") }
pub fn months(count: Int) -> Period { Period { count, unit: :months } }
pub fn days(count: Int) -> Period { Period { count, unit: :days } }
