// What the page shows when a terminal's text is pasted, prompts and all.
import test_tabs

import ./tests/helpers/page_helpers { ledger, open_with, shown, verdict }
import ./tests/helpers/scrape_helpers { histogram, scrape_at }

with test_tabs

test "scrapes that each follow a prompt are one server's, and the prompts are reported" {
  set_time_limit(120s)
  prompt = "ann@box:~$ curl -s web-1:9100/metrics\n"
  tab = open_with(
    "server web-1\n"
      + scrape_at("14:00", [prompt, histogram("", "9000 10000 10000")])
      + scrape_at("14:05", [prompt, histogram("", "9090 10100 10100")])
      + scrape_at("14:10", [prompt, histogram("", "9150 10180 10200")])
  )

  expect shown(tab, ".history .name") == ["web-1"]
  expect ledger(tab)[..2] == ["Accepted", "200"] and verdict(tab).starts_with("Missed:")
  expect shown(tab, ".caveat") == ["Left out 3 parts of the paste. See why"]
  expect shown(tab, ".problems li")[1]
    == "Line 8: This is taken for a shell's prompt. Scrapes under it are read, but tables are left out as far as the next “server” line."
}
