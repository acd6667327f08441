# Mismatched Histograms Combined

A web page that merges response time histograms whose buckets don't line up, and gives the range in
which each percentile must lie. It runs wholly in the browser, and sends nothing anywhere.

It's written in Stet, whose pages are experimental. It has only been tried in Chromium.

    stet run --watch                                          # serves it at http://127.0.0.1:8080
    stet prove --thorough && stet test --thorough --scripts   # checks it
    stet release                                              # writes the site to site/dist

## Using it

Paste your snapshots over the example, as a table for each server or as Prometheus scrapes:

    server web-1
    edges ms  100  250  1000  inf
    14:00      40   25     9    1
    14:05      95   61    20    2

    @ 14:00
    upload_seconds_bucket{instance="web-2",le="0.5"} 80
    upload_seconds_bucket{instance="web-2",le="+Inf"} 96

You can also paste or open the CSVs that this page downloads, to combine several regions' answers.

Then go down the stages: check what was recognized, see the restarts, and choose a window and the
common buckets. The answer follows each change. It has the percentiles' ranges, a band that the true
distribution lies in, a verdict on each speed target, the buckets that cause the most doubt, and the
merged distribution. "Group by" breaks it down by server, edges or a label such as `version`, as in the
slow canary example. You can drag a target's pin around the chart, copy a report or download a CSV.
Your work is kept in this browser.

## Opening several files

- Each file begins afresh. No `server`, edges, `@` or stray line in one applies to the next, and a CSV
  ends with its file. The paste has the line `=== next file ===` between them, so that outlasts edits
  and reloads. You can type that line too.
- One server's snapshots can be spread over several files, if each file names it. Unnamed tables and
  CSVs are numbered through all the files.

These rules have limits:

- Deleting that line joins the two files, and mistyping it makes it a stray line. Files that an
  earlier version opened have no such line until they're opened again.
- A bucket's line that's left out of one file can still show that a histogram in another didn't stand
  at zero, but only if it names that server or its own file has scrapes of it.
- Scrapes with the same labels and no `server` line are one server's, whichever files they're in.
- A file whose lines end in a bare carriage return is read as one line until the paste is edited, so
  its counts are lost, and if it begins with `server` or `#` there's no warning.

## Reading the page's own CSV

    server eu
    above_ms,up_to_ms,uploads,at_least,at_most
    0,1000,9000,9000,9000
    1000,3000,1000,1000,1000
    3000,inf,0,0,0

- That heading begins a CSV, and the row that goes up to `inf` ends it. Each row is a bucket that holds
  its `uploads`. The counts are separate and in milliseconds, so neither is a guess.
- A CSV is one snapshot, like a table with one row and no time. A `server` line names it, or else it's
  numbered along with the unnamed tables, even if it's damaged. As for that table, an `@` line above
  it gives it a time, and a prompt or a stray line above it can leave it out.
- It needs at least two rows, of five cells with commas between them. The first begins at 0, each
  other begins where the one before ended, and each ends above where it begins. Its last three cells
  are counts, with a table's limits. Blank lines and comments are passed over.
- A CSV that breaks any of this, or never reaches `inf`, is left out whole. It's reported once, at its
  first bad row or else at its heading. Another CSV, a `server`, edges or `@` line, a scraped line or
  a prompt cuts it short, and is read as usual.
- So is a CSV that contradicts itself. A row is bad if its `uploads` is below its `at_least` or above
  its `at_most`. If nothing else is wrong, the CSV is reported at its first estimate that has no
  estimated row next to it.
- Any other line in a CSV is a bad row. But if the CSV never reaches `inf`, and that line lacks five
  cells, it may be a `server` line with a slip in it, and leaves out what any stray line would.
- **A row whose `at_least` is below its `at_most` is an estimate.** Its uploads may really be in the
  rows beside it, so estimated rows that are next to each other are joined into one bucket, whose
  count is exact. No upload is lost. A warning beside the answer and in the report names the first
  three such servers that are switched on, and suggests a download with the Exact buckets.

These rules have limits:

- An edit that leaves the counts agreeing can't be seen. So a lost digit that brings the last row's
  `at_most` down to its `at_least` and its `uploads` can still pass an estimate off as exact.
- The download has the common buckets and not the original ones, so joining can leave little to go by.
  Three of the five examples come back as one bucket.
- If every row is an estimate, the CSV is one bucket, whose uploads could have taken any time. Exact
  buckets can come to that too, and their download of one row is left out.
- A CSV has no window or warnings of its own, so nothing shows that two regions chose different
  windows, or that one's counts rested on a guess. One that's given twice, unnamed, counts twice.
- One `server` line takes one CSV for each time, as it does a table's rows. Nothing says whether
  several at different times are running totals, so that's recognized as for a table, and can be a guess.
  If they keep growing, each is subtracted from the next with no warning.
- A CSV under an `@` line with the time at which the window opens is left out with no warning, and
  shows only in the ledger.

## Servers and their histograms

- Scraped lines are one server's when they agree in their `instance` label, their `job` label and any
  `server` line that names them. `server web-1` and `instance="web-1"` name the same one, and an empty
  label is the same as none. A `server` line that has a table of its own doesn't name scrapes.
- A stray line is one of no kind that the page knows, and doesn't begin with a digit or a dash. It may
  be a `server` line with a slip in it. So once a `server` line has snapshots under it, a stray one
  leaves out all that follows, as far as the next or the end of its file. A damaged bucket's line
  doesn't, and nor does any line while no `server` line is in force.
- Another metric's line is passed over. One with no labels has to be a name that has an `_` or is `up`,
  then a value, and perhaps a time, with white space between them. So `photo_web-2` is a stray line.
- A stray line with a word that ends in `$`, before any `#`, is a shell's prompt. It's reported, and
  tables after it are left out as for any stray line. Scrapes after it are read, under the `server`
  line in force. Naming a histogram in its command, as `grep` does, doesn't make it a damaged line.
- A histogram with neither an `instance` label nor a `server` line is *unplaced*, as those on a page
  straight from /metrics are. Each such set of labels is its own server. If two or more of these
  servers are being counted, one warning beside the answer and in the report says so, and suggests a
  `server` line. Those that are switched off, or have only unticked names, don't count toward the two.
- Each of a server's names and sets of labels is a histogram, which can be switched off by itself.
  What's chosen for it stays with it when other histograms are pasted in or taken out.
- A histogram that first appears in a later scrape of its server stood at zero at that server's
  previous scrape. Its first counts are a step between those two times, and the restart stage lists it.
- A histogram whose earlier lines were left out, as unreadable or incomplete, did not stand at zero.
  That's so even if a scrape before those lines lacks it. Its first counts go under "Before a
  server's first snapshot". A line with damaged labels is taken for any histogram that fits what can
  be read of it. One that's in no readable scrape is earlier if it's higher in the paste.

These rules have limits:

- A scrape is one server's bucket lines with one time, to the second. A page with no readable
  histogram isn't seen as a scrape, and nor is a table's row.
- Paste each scrape whole. If a histogram is trimmed from a server's first scrapes, all that it had
  ever counted is taken to have come just before it appears. So it is if two pages of one server were
  fetched even a second apart. Only the warning about older uploads, below, can show that.
- A histogram that goes missing and comes back only counts from zero if a counted total on its server
  fell meanwhile, which shows a restart. Otherwise its step runs across the gap. It isn't missing
  from a scrape that has only unticked names.
- So a version that's rolled back can have its old counts subtracted from its new ones, which loses
  uploads with no warning.
- A histogram that's missing from its server's last scrape loses its latest uploads with no warning.
- Nor is there one for a server whose snapshots stop early, though the answer still counts it among its
  servers.
- The restart stage lists eight new histograms and restarts at most, and marks the rest on the timeline.
- Until a `server` line joins them, one unplaced set of labels can't show another's restart, or that
  it's new. The verdicts can then be wrong, with just that warning beside them.
- A heading that has just a metric's form, such as `photo_web 2` or `web{2}`, is passed over in
  silence, and what's under it goes to the server before.
- A prompt's command isn't read, so another server's page needs its own `server` line. A prompt that
  ends in `%` or `#` is an ordinary stray line, and what a command prints is read like any other line.
- So an HTTP header such as `Server: nginx` is a `server` line, and merges the pages that have it.
- A heading that begins with a digit or a dash, such as `2. server web-2` or `--- web-2 ---`, is reported
  as bad counts, but what's under it still goes to the server before.
- A `#` begins a comment even in a name, so `server web #1` and `server web #2` are one server.
- A line whose name doesn't end in `_bucket`, such as `upload_seconds_bucket:sum`, is passed over in
  silence even if it has an `le` label.
- A table's row can't begin with a Unix time, so a lone row that does, and is one count short, is read
  as all counts.
- An upgrade that changes the `instance` or the `job` makes a new server.

## Your choices, through edits

- What you choose for an unnamed table or CSV stays with it when others are added or taken out, though
  its number changes. That goes for its card, for showing it alone and for picking it as the baseline.
- It's the same one after an edit if it has the same rows. It also is if it's in the same place and
  had one count corrected, or some rows added or taken out together, or if it's a table that kept most
  of its rows that have uploads. It may be unreadable along the way, as while you type.
- One that's taken out gets its choices again if it's put back with the same rows. Until then, if it
  was shown alone or was the baseline, it stays chosen with no uploads, as "server 1 (gone)".
- Where a named server has several cards, each one's choices stay with the snapshots that it had.

These rules have limits:

- If an edit leaves no telling which it was, the choice is dropped, so one that was off comes back on.
  That's so if you delete one of two neighbors with the same counts, or paste a copy next to one, or if
  it could now be either of two. One that had a twin or no uploads isn't known again once it's taken out.
- One edit that changes more than that makes it another histogram, with no choices. So does giving it
  a name, or moving it and correcting it at once.
- Pasting another over it passes for a correction if they differ in no more than that.
- A card's choices are for the edges as they're written, so they don't apply once those are changed.

## A table among its server's scrapes

- A table and scrapes that have the same name are one history, so running totals carry on from one to
  the other.
- But a table of counts per interval that has a row between two of its server's scrapes is a histogram
  of its own, such as "web-1 (table)", whatever its edges. It then counts just as it would beside
  scrapes with a `status` label. A row at the very time of the first or last scrape isn't between them.
- It's per interval if you say so, or else if its rows are recognized as that, by themselves or after
  the scrapes before them. Where by themselves they're clearly running totals, that takes most of the
  rows. Saying that it has running totals puts it back.
- Rows are one table if they're under one edges line, or have the same edges and no scrape between
  them. One-row tables between the scrapes are one table too, if they have the same edges.

These rules have limits:

- A table that's taken for running totals stays among the scrapes, and can bring in the server's old
  uploads until you choose "Per interval" on its card. With other edges there's a warning of a possible
  slip, unless the table's counts are all 0. With the same edges, counts that keep growing can bring
  them in with no warning.
- A table of counts per interval that's wholly before the scrapes still leads on to them, so all of the
  first scrape's uploads are taken to have come since its last row.

## When a whole server restarts

- Take two successive scrapes of a server, and the histograms with counted names that are readable in
  both. The busiest has the largest total in the earlier scrape. If its total falls, the server has
  restarted. Where several tie, a fall in any of them is enough.
- Every scraped histogram of that server then counts from zero. A step that spans the restart holds
  all that its later snapshot counted, even if none of its own buckets fell. The restart stage lists
  it as a restart, which only the warnings below can question. Other servers and tables aren't touched.
- If only a less busy histogram falls, the others that are in both scrapes go by their own buckets.
- A histogram that's switched off can still show a restart. An unticked name never shows one, and a
  scrape with no readable histogram of a counted name is passed over, so that it can't hide one.

These rules have limits:

- If the busiest histogram's total has outgrown a restart by the next scrape, each histogram goes by
  its own buckets, and timeouts can still be lost.
- A snapshot that's left out as damaged or incomplete isn't readable. If the busiest histogram's is
  left out or missing, the next busiest decides. That can miss a restart, or take one label's reset
  for the server's and bring in old uploads, with just the warning about those.
- A busiest total that's mistyped too low looks just like a restart.
- Where one instance has several workers, the busiest one's restart is taken for the whole server's,
  and brings in the others' old uploads with no warning.
- The rules above for histograms that appear still apply. One that's new or comes back after a restart
  is listed as having appeared. One whose earlier lines were all left out has no step to span the
  restart, so its first counts still go under "Before a server's first snapshot".

## Warnings that uploads may be counted wrongly

The paste can't settle these, so each is warned of beside the answer and in the report. No warning
changes a count, a range or a verdict. Possible slips are counted on the histograms that are switched
on, whatever the window, and the restart stage says what to check for each.

- **Older uploads.** A scraped histogram can count from zero though its own total didn't fall, because
  it appeared, came back, or its server restarted. Take the server's last scrape before that step's end
  that has a readable histogram of a counted name, and add up those totals, switched off or not. With
  no such scrape, take zero. If the step holds more than that, it's a possible slip.
- **Times out of order.** If any of a histogram's snapshots has a clock time with no date, and sorting
  moved any of them, each fall in its total is a possible slip, unless its row is marked `restart`.
  Sorting with no fall raises no warning.
- **Counting twice.** If a table and a separate scraped histogram of one server have accepted steps
  that overlap in time, one warning says that uploads may be counted twice. It names the first three
  such servers, and says how many more there are. Steps that only touch don't overlap. A first
  snapshot's step, which is accepted from "The start", reaches back without limit.

These warnings have limits:

- A doubtful restart still counts, with all of its running total, so a target can be Met on old uploads.
  Leaving the step out would lose a real upgrade's first uploads instead.
- Older uploads pass unwarned if they're no more than that scrape's sum, as when a quieter histogram
  was trimmed from the paste, or another page of the server has a busier name that's counted.
- A real new histogram is questioned too if its server had counted less than it.
- Wrong times pass unwarned if sorting moves nothing, as with just 00:05 and then 23:55, or if they
  all have dates, and the restart that they seem to show brings in all the old uploads. Counts per
  interval have no total to fall, and two rows that are the wrong way round are guessed to be those,
  with only the warning about guesses.
- A table is only compared with the scrapes of the server that's listed under its name. So one under
  `server web-1` can count twice unwarned with scrapes that have a `job` label, or an `instance` of
  `web-1:9100`. Nor are two tables compared, or two scraped histograms.

## Which histograms are upload times

- If any one scrape of a server has histograms of several names, the second stage lists all the
  paste's names, none ticked. So it does if the paste has several names and any histogram is unplaced.
  Until one is ticked there's no range, verdict, report or CSV.
- Only ticked names count, along with any tables. The rest have their own heading in the ledger. They
  cause no warnings about guesses or restarts, and add no times to the window or edges to the buckets.
- An unticked name's counts and edges change no answer, though its presence and times may.
- The answer and the report say which names were counted, whenever there was more than one.
- The ticks are saved, and survive edits to the paste. A new name begins unticked. Clear, Open files
  and the examples start afresh, as they do for the other choices.
- Of any other paste, nothing is asked, unless you've answered before. Then the list stays up while
  the paste has a name that you left unticked, or two that you ticked.

These rules have limits:

- If no histogram is unplaced, names that are never in one server's scrape together are all counted,
  unasked.
- A new name's uploads show only in the ledger until it's ticked, with no warning, even if an upgrade
  only renamed a ticked one.
- An unticked histogram's lines are still read. They show when their server was scraped, so a ticked
  histogram that first appears later can have stood at zero then, and a bad one is reported as left out.
- A second name, even unticked, parts a table from its server's later scrapes. With one name and no
  other labels they're one history, and the first scrape's step runs from the table's last row. With
  two, that step's uploads are left out, with the warning about late servers.
- An unticked name's times also help to place other lines, as any line's do: a clock time on its day,
  a snapshot with no time, and a line that was left out.

## The window

- An end that you've moved keeps its time through edits and reloads, even at the slider's limit. If
  no snapshot has that time any more, it's a stop of its own until you move it again.
- An end that you haven't moved follows the paste, but never passes the other end.
- Clear, Open files and the examples start afresh. Pasting over the text is an edit.
- A paste with no dates numbers its days from its earliest snapshot. If an edit renumbers them, or
  adds or removes the dates, a moved end stays with the snapshots that it was chosen among.

These rules have limits:

- Those snapshots are recognized by their clock times and counts, from a sample of 200 whose counts had
  changed. If none is left, a moved end keeps its clock time, and goes on the day when the old paste
  would overlap the new one most, or else come nearest to it.
- An end that's put back at the slider's limit has still been moved, so later snapshots are outside the
  window with no warning.

## Groups

"Group by" offers Nothing, Server, Edges, and each label of a counted name but `le` and `instance`.
It never changes how restarts are found, the window or the warnings, even while a group is shown alone.

- By a label, each value is a group. Tables, and histograms without it, make one more, such as "no
  version". By Edges, histograms go together when their edges are the same times, whatever their unit
  or form, so one whose edges changed has steps in both groups.
- **The breakdown** gives each group's accepted uploads, how many servers had any of them, the chosen
  percentile's range and each target's verdict. A verdict says so if one of the group's histograms
  that's switched on has a guess. The slowest come first, by the range's lower end, then its upper
  end, then by name. Groups with no uploads come last, with no range, verdict or comparison. Ten rows
  are shown, and the rest on request.
- A target that isn't Missed overall names the first three groups in the breakdown that miss it, and
  says how many more do.
- **The baseline** is the group with the most accepted uploads, the first by name in a tie, until you
  pick another. Each other group is Slower, Faster or Can't tell at the chosen percentile. Ranges that
  only touch settle it, and a gap between them is given, rounded down to four digits. If the baseline
  has no uploads, nothing is compared.
- **The doubt** is ranked after a group's buckets with the same two edges are added together. There's
  a lane for each set of edges in a group, and the merged distribution is colored by group. The second
  stage folds its cards under their groups, and opens any group with a guess.
- **A group that's shown alone** has the answer, and the CSV, that switching off all the others would
  give, so its targets name no other group. The ledger puts the others' accepted uploads "In other
  groups", and the breakdown still has them all.
- The report names the grouping, the baseline and any group shown alone, and has every row.
- The grouping, a picked baseline and a shown group outlast edits and reloads. A group that the paste
  no longer has stays chosen, with no uploads, and so does a label. Changing the grouping drops the
  other two choices, and an edit drops one if it leaves no telling which unnamed table that was. Clear,
  Open files and the examples start afresh.

These rules have limits:

- Names are put in order character by character, so "web-10" comes before "web-2".
- A range that starts at zero includes zero, so it's never Slower, even than a range of exactly zero.
- There are six colors, so a seventh group shares one. The cards, restarts and timeline keep their
  servers' colors.
- A set of more than four edges is named by its first, its last and their number, unless another set
  would have the same name.
- A comparison doesn't say that it rests on a guess. The verdicts in its row or the baseline's do.

## The rules that it keeps

### Proved

Each rule is proved of one stage, for whatever that stage is given. Reading the paste, telling its
servers apart, recognizing what its counts mean, and keeping each switch with its histogram are only
tested. So "Met" is proved of the counts as the page read them, and a misread paste can still get a
wrong one, as the limits above say.

A *step* is what a histogram counted from one snapshot to the next.

#### The answer

- **A target is marked met only if it holds wherever the requests fell in their original buckets,**
  and missed only if it fails wherever they fell. "Can't tell" means that it really could go either
  way, and nothing is met with no requests.
- **A percentile lies in its range** wherever the requests fell, and no narrower range would do.
- **The merged counts add up exactly to the accepted requests,** on any common buckets. Each request
  in a counted histogram's steps is under just one heading in the ledger. Each original bucket holds
  just what its own histogram's accepted steps counted in it.
- In each row of the merged distribution, both the real number of requests and the estimate are
  between its "at least" and "at most". That's for the row's exact edges, which the CSV has. The page
  shows them to four digits.
- A percentile's range is only rounded outward, by at most a thousandth at each end. A share that's
  rounded down or up moves only that way, by under 0.01%. Choosing the way for each share, and writing
  the digits, are only tested.

#### Steps and restarts

- **A restart never produces a negative count.** If any bucket's running total falls, or the snapshot
  is marked as following a restart, the step holds just what that snapshot counted. Otherwise it holds
  the difference, so until a restart, each bucket's steps add up to its running total.
- While a histogram's edges stay the same, each snapshot ends one step, which begins at the snapshot
  before it. A snapshot whose cumulative counts fall along the row is reported instead.
- A histogram's first step, or one in which it appeared, holds all that it had counted. It begins when
  the histogram stood at zero, if that's known. Finding where a histogram appeared or changed its
  edges is only tested.
- A server has restarted between two successive scrapes exactly when the total fell for the busiest
  histogram that's in both. Just the steps that span that restart are marked, in all of that server's
  scraped histograms. No table or other server is touched. Reading off the totals is only tested.
- A histogram's buckets end at its edges, with no gap or overlap. Turning the edges into nanoseconds
  is only tested.

Carrying totals or a restart on from a table to a scrape, or between kinds of table, is only tested. So
is setting a table apart from its server's scrapes.

#### The window

- A step is accepted exactly when its histogram is switched on and all of the step is in the window.
- **An end of the window that you've moved keeps its time of day, whatever the paste has.** It keeps
  its date too, if the paste had dates after 1970 both then and now. Recording a move, saving it, and
  finding its day without dates are only tested.
- An end that you haven't moved is where it usually is, but stops at the other end and never passes it.
- A server's table is found to overlap its scrapes exactly when a step of each shares more than an
  instant. Picking out the accepted steps to compare is only tested.

#### Groups

- **A group is called slower or faster only if its percentile is, by more than the gap, wherever its
  requests and the baseline's fell.** It's "Can't tell" only when the two ranges share a time. Finding
  the baseline's row, and rounding the gap for the page, are only tested.
- **Each accepted request is in just its own histogram's group,** and the breakdown's uploads add up
  to them all. Deciding which group a histogram is in is only tested.
- **A group's range and verdicts are those that switching off the other groups' histograms gives,**
  for the same steps and window. That a card's switch leaves the steps as they are is only tested.
- Adding together a group's buckets that have the same two edges takes in just that group's requests,
  and changes no total, range or verdict. That grouping leaves the merged counts, the window and the
  warnings alone is only tested.

#### CSVs

- **A CSV's rows are read all together or not at all.** If they're read, there are at least two, each
  has its own line's counts, and they run from 0 to no limit with no gap or overlap. Finding which
  lines are a CSV's, and that a sound CSV is accepted, are only tested.
- **A CSV is only read if its counts agree.** Each row's `uploads` is within its bounds, and each
  estimate has another next to it. The rows that this page merges always agree in that way.
- **Joining a CSV's estimates loses no request,** and if every row is exact, none is joined. That no
  more are joined than the rule says is only tested.
- **Joining leaves only certain counts, if the rows are just as this page merged them.** The count up
  to each edge that's kept is then the same wherever the requests fell in their original buckets.
  Writing the CSV and making a snapshot of the joined rows are only tested. In a file that was edited
  so that its counts still agree, an estimate can pass for exact.

#### Ticked names

- When the page asks which names are upload times, it counts just the ticked ones. Ticking or
  unticking a name changes that name alone, and a list of several stays up. Noticing that it has to
  ask is only tested.
- **Changing an unticked histogram's counts or edges changes no counted histogram's buckets or steps.**
  Adding, removing or damaging one of its snapshots can, as the limits under "Which histograms are
  upload times" say. That, and the ledger's count for unticked names, are only tested.

The proofs cover calls that return, so not a sum that overflows. Each count is limited to a trillion
to leave room for that.

### Checked as it runs

A snapshot or a step has one count for each of its buckets, and the window never ends before it
begins. Wherever the compiler can't prove that, breaking it is a panic and not a wrong answer.

### Only tested

That's all the rest: reading the paste, recognizing units and kinds of count, putting snapshots in
order, passing each stage's output to the next, how an estimate is shared out within its bounds,
ranking the doubt and the groups, where the window usually begins, the warnings, and all that's drawn
or exported.

- Simulated servers, whose uploads' real times are known, check the pipeline from the pasted text on.
  They have their own edges, units and scrape times. They crash, and their upgrades change names,
  labels, edges and units. Their scrapes are late, damaged, unplaced and mixed with other histograms,
  and some have only unticked names. They only restart where the rules above can see it.
- The same servers are grouped by server, edges and labels. Each group must hold just its own uploads,
  be compared as their real times allow with every baseline, and match switching off the others.
- A slow, plain version of the rules for scrapes gives the steps, the doubtful restarts and the
  ledger's count for unticked names. It's compared on those servers, and on counts that rise, fall and
  go missing at random.
- Generated pastes check that each snapshot goes to its own server or is left out, under headings that
  are damaged in many ways, and to its own day around midnight. Others have prompts between any two
  lines, or write one server's totals in every form, and with slips.
- Generated files that are opened together must each be read as they would be alone.
- Generated tables and CSVs are added, corrected, moved and taken out, at once, by lines or by keys.
  Each must keep its own choices and get no other's.
- A generated table of counts per interval among scrapes must count just as it does beside labeled ones.
- A server with 10,000 old uploads has its scrapes trimmed and its small histograms reset at random,
  or its times written on a 12-hour clock or newest first. Those uploads must never be accepted
  without a warning.
- Servers with both tables and scrapes must be warned of exactly when an upload is accepted twice.
- Generated regions' downloads are pasted back in. They must keep every upload, and settle no verdict
  or range that their original buckets don't. A damaged one must be reported once and add nothing, and
  one among other lines must have the server, time and steps that its table would.
- Generated runs of moves, edits and reloads check the window against the real times of its ends.
- Generated ranges and shares are read back from their text, and compared with the exact ones.
- Page tests compare the figures and drawings with answers that were worked out separately.

No proof can say that your counts mean what the page takes them to. So it shows its evidence, lets
you overrule it, and warns beside the answer when it has guessed or reported a line. It can be wrong
with no warning: separate counts that climb and level off pass for cumulative, even in just one row, and
counts per interval that keep growing pass for running totals.

## Where the brief is silent

- A bucket holds the times above its lower edge, up to and including its upper one. Edges are rounded
  to a nanosecond. The 99th percentile is the least time that 99% of uploads took or beat.
- Every histogram needs a count for the uploads slower than its last edge.
- A step between two snapshots is taken whole or not at all. What a server had counted by its first
  snapshot is only accepted if the window is opened to "The start". It begins there by itself only
  if no server has snapshots at two times, and otherwise at the earliest snapshot.
- If a server that's being counted has its first snapshot after the window opens, the uploads in that
  snapshot stay out, since nothing says when they came. One warning, beside the answer and in the
  report, says that they may belong in the window. It gives the first three such servers in the
  paste, each with its time and count, and how many more there are. The verdicts don't cover them.
- A change of edges counts as a restart. A histogram can't show a restart if every bucket has outgrown
  it by the next snapshot, so a table's row can be marked `restart`. Uploads between a snapshot and a
  restart were never recorded, and no figure covers them.
- Running totals carry on where the same edges are only written another way, as when a table leads on
  to its server's scrapes.
- A restart is warned of as a possible slip if its running total didn't fall, unless its row is marked
  or its whole server restarted. That goes for a bucket that falls and for a change of edges, and for
  running totals that follow counts per interval with the same edges. It still counts as a restart.
  The other possible slips are under "Warnings that uploads may be counted wrongly".
- A scrape with only some of the edges of the one beside it is left out as incomplete, unless its
  other neighbor has the same edges. Two in a row that lost the same line pass for a change of edges,
  with that warning. A single scrape from before an upgrade that added an edge is left out too, and so
  the uploads in the first one after it aren't accepted.
- A share that's known exactly is shown rounded down.
- A clock time, or a date with no zone, is in UTC. A server's clock time that goes back over 12 hours,
  from a date or from another, has passed midnight. A server with no dates goes on the day when it
  overlaps the others most, or else comes nearest to them. A tie between days is settled with no
  warning, so its uploads can end up outside the window.
- A snapshot with no time is left out if any of its server's others has one. Otherwise it's put at the
  paste's latest time.
- Merged counts spread a bucket's uploads evenly, and take one with no upper edge to end at twice its
  lower one. No percentile or verdict uses that estimate.
- A bucket's share of the doubt is its uploads times the part of the range that it covers. That isn't
  how much splitting it would narrow the range, so the one that's blamed most may not be the best to split.
- The chart's range label is clear of the pins at its own level, and in front of any other but the one
  that's being pointed at.
- Each tab has its own work, which outlasts a reload. A new tab starts from whichever was changed last,
  and only that one is sure to outlast its tab.

## The code

| In site/src | |
|-|-|
| reading/ | Turns the paste into snapshots. unnamed.stet finds an unnamed table again after an edit |
| stages/ | Places them in time, finds new histograms, servers' restarts and overlaps, and recognizes what their counts mean. intervals.stet sets a table apart from scrapes, grouping.stet sorts them into groups, ends.stet keeps the window's moved ends, and unticked.stet states the promise about unticked names |
| rules/ | The ticked names, restarts, differences, the window, the merge, the bounds, joining a CSV's estimates, and each group's part and comparison. guarantees.stet states the promises about real times |
| breakdown.stet | Each group's row, their order and the baseline |
| edits.stet | Moves the choices along with their histograms when the paste is edited |
| workspace.stet | The page's state, and the stages joined up |
| charts/, views/ | The geometry of the drawings, and the markup |

It uses Stet's look, data_table, panes, code_view, uploads, icons, tabs, menus, toasts, tooltips and
range_slider. There's no part for charts, so those are drawn here. It leaves out dialog, since
replacing a paste offers Undo in a toast in place of a question, and extra/undo, since that one step
needs no history. The names are plain checkboxes and not combobox's MultiSelect, which would hide the
unticked ones. The breakdown is a data_table with its own cards for a phone, since the table's would
also replace it on a laptop. The second stage's groups are plain `details`, since tree_view keeps
the focus and the arrow keys, which the cards' fields need.
