// Work that an earlier version saved is opened.
import json
import test_tabs { open_blank_tab, open_tab, wait }

import ./tests/helpers/answer_helpers { edited }
import ./tests/helpers/csv_helpers { slow_csv, small_csv }
import ./tests/helpers/page_helpers { open_saved, paste_over, shown }
import ./tests/helpers/scrape_helpers { histogram, incident_scrapes, web_1, whole_pages }

// The start was moved to the second of `times`.
fn with_old_window(times: Str) -> Text {
  text = json.encode(incident_scrapes([0, 1, 2]))
  `{"text":` + text + `,"stretch":{"times":[` + times + `],"first":2,"last":3}}`
}

test "an earlier version's window opens as it was last shown, and then outlasts edits"
    with test_tabs {
  set_time_limit(120s)
  (times, start) = each(("50400,50700,51000", "14:05"), ("0,60,120", "14:00"))
  tab = open_saved(with_old_window(times))
  expect shown(tab, "#window .outcome") == ["{start} to 14:10"]
  paste_over(tab, incident_scrapes([0, 1, 2, 3]))
  expect shown(tab, "#window .outcome") == ["{start} to 14:15"]
}

test "opening a tab's old window doesn't replace the work that was changed last" with test_tabs {
  set_time_limit(120s)
  tab = open_blank_tab()
  tab.store(:session, "tab-work", with_old_window("50400,50700,51000"))
  tab.store(:local, "work", `{"text":"# The latest"}`)
  tab.visit("/")
  wait(1s)
  expect shown(tab, "#window .outcome") == ["14:05 to 14:10"]
  expect open_tab("/").value("Snapshots") == "# The latest"
}

test "work that was saved before there were ticks opens with its choices" with test_tabs {
  set_time_limit(120s)
  choices = `{"web-1 db_query_seconds/0/0.01 0.1":{"is_included":false}}`
  tab = open_saved(`{"text":` + json.encode(whole_pages()) + `,"choices":` + choices + "}")
  tab.click("db_query_seconds")
  expect not tab.is_checked("Include web-1 db_query_seconds")
}

test "choices that earlier versions saved are kept, and pass to no other" {
  off = Choices { is_included: false }
  key = each("server 1/0/1000 3000", "#table server 1/0/1000 3000")
  saved = Map.of_pairs([(key, off), (key.replace("r 1", "r 3"), off)])
  work = Work { text: small_csv, choices: json.decode<AllChoices>(json.encode(saved)) }

  expect edited(work, slow_csv + small_csv + slow_csv).intake().series().map(it => it.is_included)
    == [true, false, true]
}

// Choices were once saved under a histogram's title, and are now saved under its card's id.
const both_kinds_of_key = `{"#scrape web-1\nupload_seconds\npath=/a/b/0/1 3":{"is_included":false},`
  + `"#table eu/1/2":{"unit":"milliseconds","is_included":true},"eu/0/1":{"is_included":false}}`

test "choices are read under either kind of key, and are saved again as they were" {
  text = histogram(web_1 + `,path="/a/b"`, "1 2 3") + "server eu\nle 1\n0:00 1 1\nle 2\n0:05 1 1"
  work = json.decode<Work>(`{"text":` + json.encode(text) + `,"choices":` + both_kinds_of_key + "}")
  expect work.intake().sources.map(it => (it.series.is_included, it.unit.value))
    == [(false, :seconds), (false, :seconds), (true, :milliseconds)]
  expect json.encode(work).contains(both_kinds_of_key)
}
