// The client's visits in January, for the page tests of follow-ups to share.
import clock { FakeClock }
import json
import test_tabs { BrowserTab, open_blank_tab, open_tab, wait }
import ../rules/appointment { Appointment }
import ../rules/helpers { morning_of }
import ../rules/samples { first_call }

pub fn clock_on(day: Int, after: Duration = 0s) -> FakeClock {
  FakeClock { ms: (morning_of(day) + after).ms() }
}

// The first screen of a browser that has saved these.
pub fn home_with(saved: [Appointment], zone: Str = "UTC") -> BrowserTab {
  tab = open_blank_tab()
  tab.set_time_zone(zone)
  tab.visit("/")
  for it in saved {
    tab.store_file("appointments/{it.id}", json.encode(it).bytes)
  }

  tab.reload()
  tab
}

pub fn preparing_follow_up() -> BrowserTab {
  tab = home_with([first_call()])
  tab.click("Prepare a follow-up")
  tab
}

// An open tab would draw every second in between.
pub fn days_later(tab: BrowserTab, days: Int) -> BrowserTab {
  tab.close()
  wait(24h * days)
  open_tab("/")
}
