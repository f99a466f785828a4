// The school, which is saved in the browser.
import locale
import storage
import time
import ../rules/calendar { Month, month_of }
import ../rules/sample { sample_school }
import ../rules/sessions { first_trouble }

pub var this_month = month_now()

live store = storage.slot("school", sample_school(@this_month))

pub live school = @store.value

// The first month of the year that hasn't begun. Nothing before it is offered or moved.
pub live open: Month = max(@school.first_month, @this_month + 1)

pub live has_trouble = first_trouble(@school, @open) is not none

fn month_now() -> Month {
  now = Clock.now()
  month_of(locale.local_date(now) else time.date(now))
}

// The page may be left open over the end of a month.
task follow_calendar {
  loop {
    await sleep(10m)
    @this_month = month_now()
  }
}
