import test_tabs { css }
import ../helpers { hatch, panel, wait_for_date }

with test_tabs

test "the calendar counts down to the frost, and is outlined for the last 14 days" {
  set_time_limit(180s)
  tab = hatch()
  for (day, left, is_outlined) in [
    ("July 26", "15 days", false),
    ("July 27", "14 days", true),
    ("August 9", "1 day", true),
  ] {
    wait_for_date(tab, day)
    expect panel(tab, "Calendar") == [day, "{left} to the frost"]
    expect tab.is_visible(css(".calendar.urgent")) == is_outlined
  }
}
