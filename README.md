# Mismatched Histograms Combined

This web page is for an engineer whose servers count upload times in histograms that don't line up,
because they have different edges, units or running totals. You paste their snapshots, and it merges
them into one distribution. A bucket doesn't say where in it each upload fell, so the page gives the
range in which each percentile must lie. It judges speed targets such as "99% within 3 s", and names the
coarse buckets that cause the most doubt. It runs wholly in the browser, and sends nothing anywhere.

## Getting an answer

Run `stet run --watch`, and open http://127.0.0.1:8080. The page is written in Stet, whose pages are
experimental, and it has only been tried in Chromium.

It opens on an example. Select all the text in the first box, and paste this over it:

    server web-1
    edges ms  250  1000  3000  inf
    14:00     200    80    20    0
    14:05     400   160    38    2
    14:10     600   240    57    3
    14:15     800   320    76    4

    @ 14:00
    upload_seconds_bucket{instance="web-2",le="0.5"} 500
    upload_seconds_bucket{instance="web-2",le="2"} 580
    upload_seconds_bucket{instance="web-2",le="5"} 600
    upload_seconds_bucket{instance="web-2",le="+Inf"} 600
    @ 14:15
    upload_seconds_bucket{instance="web-2",le="0.5"} 570
    upload_seconds_bucket{instance="web-2",le="2"} 670
    upload_seconds_bucket{instance="web-2",le="5"} 700
    upload_seconds_bucket{instance="web-2",le="+Inf"} 700

Both servers keep running totals, so the page takes what they added from 14:00 to 14:15. It accepts
1,000 uploads, of which 900 are web-1's and 100 are web-2's, and answers:

> The time that 99% of uploads beat is between 2 s and 5 s.

The target "90% within 2 s" is **Met**, since at least 93% were in time wherever they fell. The target
"99% within 3 s" is **Can't tell**. Four of web-1's uploads were too slow, and ten of web-2's were in
its bucket from 2 s to 5 s. So from 98.6% to 99.6% were in time. A target that fails wherever they fell
is **Missed**.

With your own snapshots, go down the stages under the box. Check what was recognized, see the restarts,
and choose a window of time and the common buckets. The answer follows each change, and its chart has a
band that the true distribution lies in. You can drag a target's pin around that chart, break the answer
down with "Group by", copy a report or download a CSV. Your work is kept in this browser.

## What's proved, and what's only tested

The compiler proves these of the counts as the page read them, whatever they are:

- **A target is Met only if it holds wherever the uploads fell in their original buckets,** and Missed
  only if it fails wherever they fell. "Can't tell" means that it really could go either way, and
  nothing is Met with no uploads.
- **A percentile lies in its range** wherever the uploads fell, and no narrower range would do.
- **The merged counts add up exactly to the accepted uploads,** on any common buckets.
- **A restart never produces a negative count,** and until one, each bucket's differences add up to its
  running total.
- **A group is called slower or faster only if its percentile is,** by more than the gap that's given,
  wherever its uploads and the baseline's fell.

Each stage is proved by itself, for whatever it's given. The rules below have smaller proofs too, in the
paragraphs that begin "Proved". The proofs cover calls that return, so not a sum that overflows, and a
count is limited to a trillion to leave room for that.

Two things are checked as the page runs, wherever they aren't proved. A snapshot or a step has one count
for each of its buckets, and the window never ends before it begins. Breaking either is a panic and not
a wrong answer.

**All the rest is only tested.** That includes reading the paste, telling its servers apart, recognizing
what its counts mean, putting snapshots in order, keeping each choice with its histogram, passing each
stage's output to the next, the warnings, and all that's drawn or exported. [The tests](#the-tests) are
described at the end.

## When "Met" can be wrong

No proof can say that your counts mean what the page takes them to. It shows its evidence, lets you
overrule it, and warns beside the answer when it has guessed or left out a line. These are the likeliest
ways to get a wrong "Met" even so. The other limits are given with their rules.

- **The counts can be taken for the wrong kind, with no warning.** Separate counts that climb and level
  off pass for cumulative, even in just one row. Counts per interval that keep growing pass for running
  totals. Check each card in the second stage.
- **A restart can be seen where there was none.** A mistyped count or edge, a wrong time or a histogram
  that was trimmed from a scrape can look like one, and brings in all of that server's old uploads.
  There's usually a warning of a possible slip, but those uploads still count, so paste each scrape
  whole.
- **Slow uploads can be missing, with no warning.** A restart can't be seen if every bucket has outgrown
  it by the next snapshot. Nor does the page notice a histogram that's missing from its server's last
  scrape, or a server whose snapshots stop early, which the answer still counts among its servers.
- **Two servers can be taken for one,** so that the second's old uploads count as new. That happens if
  its `server` line is missing, or is written as something like `--- web-2 ---`.
- **The verdicts only cover the accepted uploads.** The ledger, in the fourth stage, shows the others,
  such as those outside the window or under a name that isn't ticked.

## What you can paste

A paste can mix tables, Prometheus scrapes and the CSVs that this page downloads. Blank lines are passed
over, and a `#` begins a comment. It does so even in a name, so `server web #1` and `server web #2` are
one server. A line that can't be read is reported and left out, and the rest still count.

A bucket holds the times above its lower edge, up to and including its upper one. Edges are rounded to a
nanosecond, and can be up to about 100 days. Every histogram needs a count for the uploads slower than
its last edge. A count is a whole number up to a trillion, and can be written as `12`, `12.0` or
`1.2e+06`.

### Tables

    server eu 1
    le                    100ms  0.5s  2s  inf
    2027-01-09 14:00         40    65  74   75
    2027-01-09T14:05:00Z      5     8   9    9  restart

- **A `server` line** names what's under it, as far as the next, and `server` by itself ends the name.
  Its table needs an edges line of its own. Tables and CSVs with no name are numbered, as "server 1".
- **An edges line** lists the buckets' upper edges in rising order, and the `inf` at its end is
  optional. If it begins with `le`, each count includes all the faster buckets. If it begins with
  `edges`, or with `time` as a spreadsheet's heading might, the page works out whether they do. Write
  another where a server's edges changed.
- **The unit** is `ns`, `us` or `µs`, `ms` or `s`, or its full name. Put one before all the edges, as in
  `edges ms 100 250`, or one on each, as in `edges 100ms 1s`. With none, the page guesses and says so.
- **A row** is one snapshot. It has a time, which can be left out, a count for each edge, and one more
  for `inf`. The page works out whether the rows are running totals or counts per interval. End a row
  with `restart` if its server restarted since the row before.
- Spaces, tabs, commas, semicolons or `|` divide the columns.

### Scrapes

- A bucket's line has a name that ends in `_bucket`, an `le` label, a count and perhaps a Unix time, as
  in the first example. Its counts are cumulative running totals, and its unit is the word before
  `_bucket`, or else a guess. Each snapshot needs a line for `le="+Inf"` and at least one other.
- A *scrape* is one server's bucket lines with one time, to the second. A page with no readable
  histogram isn't seen as a scrape, and nor is a table's row.
- Other metrics' lines are passed over in silence, even one with an `le` label, such as
  `upload_seconds_bucket:sum`. One with no labels has to be a name that has an `_` or is `up`, then a
  value, and perhaps a time, with white space between them.
- A scrape with only some of the edges of the one beside it is left out as incomplete, unless its other
  neighbor has the same edges. Two in a row that lost the same line pass for a change of edges, with the
  warning of a possible slip. A single scrape from before an upgrade that added an edge is left out too,
  and so the uploads in the first one after it aren't accepted.

### Times

- A time is `14:05` or `14:05:30`, and may have a date, as in the table above. It's in UTC, unless it
  has a date, seconds and a zone, as `2027-01-09T15:05:00+01:00` does.
- A line such as `@ 14:05` gives its time to the snapshots under it that have none. It can have a Unix
  time, in seconds or milliseconds. A table's row can't, so a lone row that begins with one, and is one
  count short, is read as all counts.
- A snapshot with no time is left out if any of its server's others has one. Otherwise it's put at the
  paste's latest time. A histogram's second snapshot for one time is left out.
- A server's clock time that goes back over 12 hours, from a date or from another, has passed midnight.
  A server with no dates goes on the day when it overlaps the others most, or else comes nearest to
  them. A tie between days is settled with no warning, so its uploads can end up outside the window.

### The page's own CSV

    server eu
    above_ms,up_to_ms,uploads,at_least,at_most
    0,1000,9000,9000,9000
    1000,3000,1000,1000,1000
    3000,inf,0,0,0

Paste or open these to combine several regions' answers. That heading begins a CSV, and the row that
goes up to `inf` ends it. Each row is a bucket that holds its `uploads`. The counts are separate and in
milliseconds, so neither is a guess.

- A CSV is one snapshot. It's named, timed and left out by the lines above it just as a table with one
  row and no time would be. One with no name takes its number even if it's damaged.
- It needs at least two rows, of five cells with commas between them. The first begins at 0, each other
  begins where the one before ended, and each ends above where it begins. The last three cells are
  counts, and `uploads` can't be below `at_least` or above `at_most`. Any other line in it is a bad row.
- A CSV with a bad row, or that never reaches `inf`, is left out whole. It's reported once, at its first
  bad row or else at its heading. Another CSV, a `server`, edges or `@` line, a scraped line or a prompt
  cuts it short, and is read as usual. If it never reaches `inf`, a stray line in it that lacks five
  cells leaves out what it would anywhere else.
- **A row whose `at_least` is below its `at_most` is an estimate.** Its uploads may really be in the
  rows beside it, so estimates that are next to each other are joined into one bucket, whose count is
  exact. A warning names such servers while they're switched on, and suggests a download with the Exact
  buckets. An estimate with no other next to it leaves the CSV out, and the first is reported if nothing
  else is wrong.
- An edit that leaves the counts agreeing can't be seen. So a lost digit that brings the last row's
  `at_most` down to its `at_least` and its `uploads` can pass an estimate off as exact.
- A download has the common buckets and not the original ones, so joining can leave little to go by. If
  every row is an estimate, the CSV is one bucket, whose uploads could have taken any time, and three of
  the five examples come back like that. Exact buckets can come to one too, and that download is left
  out.
- A CSV has no window or warnings of its own, so nothing shows that two regions chose different windows,
  or that one's counts rested on a guess. One that's given twice, unnamed, counts twice. One that's
  under an `@` line with the time at which the window opens shows only in the ledger, with no warning.
- One server's CSVs at different times are recognized as a table's rows are, which can be a guess. If
  they keep growing, each is subtracted from the next with no warning.

Proved: a CSV's rows are read all together or not at all. If they're read, there are at least two, each
has its own line's counts, those agree as above, and they run from 0 to no limit with no gap or overlap.
The rows that this page merges always agree. Joining loses no upload, and joins nothing if every row is
exact. If the rows are just as this page merged them, the count up to each edge that's kept is the same
wherever the uploads fell. Finding which lines are a CSV's, accepting a sound one, joining no more than
the rule says, making a snapshot of the rows and writing the CSV are only tested.

### Stray lines and prompts

- A *stray* line is of no kind that the page knows, and doesn't begin with a digit or a dash. It's
  reported, and any rows right under it are left out. It may be a `server` line with a slip in it, such
  as `photo_web-2`. So once a `server` line has snapshots under it, a stray one leaves out all that
  follows, as far as the next or the end of its file. A damaged bucket's line doesn't, and nor does any
  line while no `server` line is in force.
- Two kinds of heading don't end the server before them, which gets what's under them. One that has just
  a metric's form, such as `photo_web 2` or `web{2}`, is passed over in silence. One that begins with a
  digit or a dash, such as `2. server web-2` or `--- web-2 ---`, is reported as bad counts.
- A stray line with a word that ends in `$`, before any `#`, is a shell's *prompt*. It leaves out tables
  as any stray line does, but scrapes after it are read, under the `server` line in force. A prompt that
  ends in `%` or `#` is an ordinary stray line.
- A prompt's command isn't read. So another server's page needs its own `server` line, and naming a
  histogram, as `grep` does, doesn't make the prompt a damaged line. What a command prints is read like
  any other line, so an HTTP header such as `Server: nginx` is a `server` line, and merges the pages
  that have it.

### Several files

- You can open files of up to 4 MB in all. The paste then has the line `=== next file ===` between them,
  and you can type it too. No `server`, edges, `@` or stray line above it applies below it, and it ends
  a CSV.
- Deleting that line joins the two files, and mistyping it makes it a stray line. Files that an earlier
  version opened have no such line until they're opened again.
- One server's snapshots can be spread over several files, if each names it. Scrapes with the same
  labels and no `server` line are one server's whichever files they're in, and unnamed tables are
  numbered through them all.
- A bucket's line that's left out of one file can show that a histogram in another didn't stand at zero,
  but only if it names that server or its own file has scrapes of it.
- A file whose lines end in a bare carriage return is read as one line until the paste is edited. Its
  counts are lost, and if it begins with `server` or `#` there's no warning.

## How the uploads are counted

### Servers and their histograms

- Scraped lines are one server's when they agree in their `instance` label, their `job` label and any
  `server` line that names them. So an upgrade that changes the `instance` or the `job` makes a new
  server. `server web-1` and `instance="web-1"` name the same one, and an empty label is the same as
  none. A `server` line that has a table of its own doesn't name scrapes.
- Each of a server's names and sets of labels is a histogram. It has a *card* in the second stage for
  each set of edges that it has had in turn, on which you can overrule what was recognized or switch it
  off.
- A histogram with neither an `instance` label nor a `server` line is *unplaced*, as those on a page
  straight from /metrics are, and each such set of labels is its own server. One can't show another's
  restart, or that it's new, so the verdicts can be wrong. If two or more of these servers are switched
  on and have a counted name, a warning says so, and suggests a `server` line.

### Which histograms are upload times

- If any one scrape has histograms of several names, the second stage lists all the paste's names, none
  ticked. So it does if the paste has several names and any histogram is unplaced. Until one is ticked
  there's no range, verdict, report or CSV.
- Otherwise every name is counted, unasked, unless you've answered before. Then the list stays up while
  the paste has a name that you left unticked, or two that you ticked.
- Only ticked names count, along with any tables, and the answer and the report say which whenever there
  was more than one. The rest have their own heading in the ledger. They show no restart, cause no
  warnings about guesses or restarts, and add no times to the window or edges to the buckets.
- A new name begins unticked. Its uploads show only in the ledger, with no warning, even if an upgrade
  only renamed a ticked one.
- An unticked name's lines are still read, so its presence and its times can change the answer. A bad
  line is reported. Its times help to place a clock time on its day, a snapshot with no time and a line
  that was left out. They also show when its server was scraped, so a ticked histogram can have stood at
  zero then.

Proved: when the page asks, it counts just the ticked names. Ticking or unticking one changes that name
alone, and a list of several stays up. Changing an unticked histogram's counts or edges changes no
counted histogram's buckets or steps, though adding, removing or damaging one of its snapshots can.
That, noticing that it has to ask, and the ledger's count for unticked names are only tested.

### Steps and restarts

A *step* is what a histogram counted from one snapshot to the next. With running totals that's the
difference, unless there was a restart. Then the step holds all that the later snapshot counted, and the
third stage lists it. That stage lists eight restarts and new histograms at most, possible slips first,
and marks the rest on the timeline. Uploads between a snapshot and a restart were never recorded, and no
figure covers them.

- A histogram has restarted if any bucket's running total falls, if its row is marked `restart`, or if
  its edges change. Its totals carry on where the same edges are only written another way.
- **A whole server has restarted if its busiest histogram's total falls.** That's the one with the
  largest total in the earlier of two successive scrapes, among those with counted names that are
  readable in both, switched off or not. Where several tie, a fall in any is enough. A scrape with no
  readable histogram of a counted name is passed over, so that it can't hide a restart. Every scraped
  histogram of that server then counts from zero, even if none of its own buckets fell.
- Otherwise each histogram goes by its own buckets. So if the busiest has outgrown a restart by the next
  scrape, timeouts can be lost.
- If the busiest one's snapshot is missing, or left out as damaged or incomplete, the next busiest
  decides. That can miss a restart, or take one label's reset for the server's, with just the warning
  about older uploads.
- A busiest total that's mistyped too low looks just like a restart. Where one instance has several
  workers, the busiest one's restart is taken for the whole server's, and brings in the others' old
  uploads with no warning.

Proved: a step is the difference or all that was counted, just as the snapshots' counts and marks say.
While a histogram's edges stay the same, each snapshot ends one step, which begins at the snapshot
before it, and one whose cumulative counts fall along the row is reported instead. A first step, or one
in which the histogram appeared, holds all that it had counted, and begins when it stood at zero if
that's known. A server has restarted exactly as the rule says, and just the steps that span that are
marked, in its own scraped histograms and no table or other server. A histogram's buckets end at its
edges, with no gap or overlap. Reading off the totals, turning the edges into nanoseconds, finding where
a histogram appeared or changed its edges, and carrying totals or a restart on from one form to another
are only tested.

### Histograms that come and go

- A histogram that first appears in a later scrape of its server stood at zero at that server's previous
  scrape. Its first counts are a step between those two times, which is listed as having appeared, even
  after a restart. So if it was only trimmed from the first scrapes, or two pages of one server were
  fetched even a second apart, all that it had ever counted comes in. Only the warning about older
  uploads can show that.
- It didn't stand at zero if its earlier lines were left out as unreadable or incomplete, even if a
  scrape before those lacks it or its server has restarted since. Its first counts then go under "Before
  a server's first snapshot". A line with damaged labels is taken for any histogram that fits what can
  be read of it, and one that's in no readable scrape is earlier if it's higher in the paste.
- A histogram that goes missing and comes back only counts from zero if a counted total on its server
  fell meanwhile, and is then listed as having appeared. It isn't missing from a scrape that has only
  unticked names. Otherwise its step runs across the gap. So a version that's rolled back can have its
  old counts subtracted from its new ones, which loses uploads with no warning.

### A table beside its server's scrapes

- A table and scrapes that have the same name are one history, so running totals carry on from one to
  the other. A second name in the scrapes, even unticked, or another label parts them. The first later
  scrape's uploads are then left out, with the warning about late servers.
- A table of counts per interval that has a row between two of its server's scrapes is set apart,
  whatever its edges. It's a histogram of its own, such as "web-1 (table)", and counts just as it would
  beside scrapes with a `status` label. A row at the very time of the first or last scrape isn't between
  them.
- It's per interval if you say so, or else if its rows are recognized as that, by themselves or after
  the scrapes before them. Where by themselves they're clearly running totals, that takes most of the
  rows. Saying that it has running totals puts it back.
- Rows are one table if they're under one edges line, or have the same edges and no scrape between them.
  One-row tables between the scrapes are one table too, if they have the same edges.
- A table that's taken for running totals stays among the scrapes, and can bring in the server's old
  uploads until you choose "Per interval" on its card. With other edges there's a warning of a possible
  slip, unless the table's counts are all 0, or just its last row's are. With the same edges, counts
  that keep growing can bring them in with no warning.
- A table of counts per interval that's wholly before the scrapes leads on to them, so all of the first
  scrape's uploads are taken to have come since its last row.
- If a table and a separate scraped histogram of one server have accepted steps that overlap in time, a
  warning says that uploads may be counted twice. Steps that only touch don't overlap, and a first
  snapshot's step reaches back without limit. Two tables aren't compared, or two scraped histograms. Nor
  is a table under `server web-1` with scrapes that have a `job` label, or an `instance` of
  `web-1:9100`, since those are another server's.

Proved: a table is found to overlap its server's scrapes exactly when a step of each shares more than an
instant. Picking out the accepted steps to compare, and setting a table apart, are only tested.

### Possible slips

The paste can't settle whether some restarts were real. These are warned of on the histograms that are
switched on, whatever the window, and the third stage says what to check for each. Such a step still
counts in full, since leaving it out would lose a real upgrade's first uploads.

- **No total fell.** A restart is a possible slip if its running total didn't fall, unless its row is
  marked or its whole server restarted. That goes for a bucket that falls, for a change of edges after a
  total above 0, and for running totals that follow counts per interval with the same edges.
- **Older uploads.** A scraped histogram can count from zero though its own total didn't fall, because
  it appeared, came back, or its server restarted. Take the server's last scrape before that step's end
  that has a readable histogram of a counted name, and add up those totals, switched off or not. With no
  such scrape, take zero. A step that holds more than that is a possible slip, even if the histogram
  really is new. One that holds no more passes unwarned, as when a quieter histogram was trimmed, or
  another page of the server has a busier name that's counted.
- **Times out of order.** If any of a histogram's snapshots has a clock time with no date, and sorting
  moved any of them, each fall in its total is a possible slip, unless its row is marked. Wrong times
  pass unwarned if they all have dates, or if sorting moves nothing, as with just 00:05 and then 23:55.
  Counts per interval have no total to fall, and two rows that are the wrong way round are guessed to be
  those, with only the warning about guesses.

### The window

- A step is accepted exactly when its histogram is switched on and all of the step is in the window.
- What a server had counted by its first snapshot is only accepted if the window is opened to "The
  start". It begins there by itself only if no server has snapshots at two times, and otherwise at the
  earliest snapshot.
- A server that's being counted is *late* if its first snapshot comes after the window opens. The
  uploads in that snapshot stay out, since nothing says when they came. A warning says that they may
  belong in the window, and gives each late server's time and count.
- An end that you haven't moved follows the paste, but stops at the other end and never passes it.
- An end that you've moved keeps its time. If no snapshot has that time any more, it's a stop of its own
  until you move it again. One that's put back at the slider's limit has still been moved, so later
  snapshots are outside the window with no warning.
- A paste with no dates numbers its days from its earliest snapshot. If an edit renumbers them, or adds
  or removes the dates, a moved end stays with the snapshots that it was chosen among. Those are known
  by their clock times and counts, from a sample of 200 whose counts had changed. If none is left, the
  end keeps its clock time, and goes on the day when the old paste would overlap the new one most, or
  else come nearest to it.

Proved: steps are accepted, and an end that you haven't moved is placed, as above. Each upload in a
counted histogram's steps is under just one heading in the ledger, and each original bucket holds just
what its own histogram's accepted steps counted in it. A moved end keeps its time of day whatever the
paste has, and its date too if the paste had dates after 1970 both then and now. Where the window
usually begins, recording a move, saving it, and finding its day without dates are only tested.

## The answer

### Ranges, doubt and merged counts

- The 99th percentile is the least time that 99% of uploads took or beat. A share that's known exactly
  is shown rounded down.
- Each warning is given once, beside the answer and in the report, and none changes a count, a range or
  a verdict. One that names servers gives the first three in the paste, and says how many more there
  are.
- Merged counts spread a bucket's uploads evenly, and take one with no upper edge to end at twice its
  lower one. No percentile or verdict uses that estimate.
- A bucket's share of the doubt is its uploads times the part of the range that it covers. That isn't
  how much splitting it would narrow the range, so the one that's blamed most may not be the best to
  split.
- The chart's range label is clear of the pins at its own level, and in front of any other but the one
  that's being pointed at.

Proved: in each row of the merged distribution, both the real number of uploads and the estimate are
between its "at least" and "at most". That's for the row's exact edges, which the CSV has and the page
shows to four digits. A percentile's range is only rounded outward, by at most a thousandth at each end.
A share that's rounded down or up moves only that way, by under 0.01%. Choosing the way for each share,
writing the digits, sharing out an estimate within its bounds and ranking the doubt are only tested.

### Groups

"Group by" offers Nothing, Server, Edges, and each label of a counted name but `le` and `instance`. It
never changes the restarts, the window or the warnings, even while a group is shown alone.

- By a label, each value is a group. Tables, and histograms without it, make one more, such as "no
  version". By Edges, histograms go together when their edges are the same times, whatever their unit or
  form, so one whose edges changed has steps in both groups. A set of more than four edges is named by
  its first, its last and their number, unless another set would have the same name.
- **The breakdown** gives each group's accepted uploads, how many servers had any of them, the chosen
  percentile's range and each target's verdict. A verdict says so if one of the group's histograms
  that's switched on has a guess, but a comparison doesn't. Ten rows are shown, and the rest on request.
- The slowest come first, by the range's lower end, then its upper end, then by name. Names go character
  by character, so "web-10" comes before "web-2". Groups with no uploads come last, with no range,
  verdict or comparison.
- A target that isn't Missed overall names the first three groups in the breakdown that miss it, and
  says how many more do.
- **The baseline** is the group with the most accepted uploads, the first by name in a tie, until you
  pick another. If it has no uploads, nothing is compared. Each other group is Slower, Faster or Can't
  tell at the chosen percentile. Ranges that only touch settle it, and a gap between them is given,
  rounded down to four digits. A range that starts at zero includes zero, so it's never Slower, even
  than a range of exactly zero.
- **The doubt** is ranked after a group's buckets with the same two edges are added together. There's a
  lane for each set of edges in a group. The second stage folds its cards under their groups, and opens
  any group with a guess.
- The merged distribution is colored by group. There are six colors, so a seventh group shares one. The
  cards, restarts and timeline keep their servers' colors.
- **A group that's shown alone** has the answer, and the CSV, that switching off all the others would
  give, so its targets name no other group. The ledger puts the others' accepted uploads "In other
  groups", and the breakdown still has them all.
- The report names the grouping, the baseline and any group shown alone, and has every row.

Proved: a comparison is "Can't tell" only when the two ranges share a time. Each accepted upload is in
just its own histogram's group, and the breakdown's uploads add up to them all. A group's range and
verdicts are those that switching off the others' histograms gives, for the same steps and window.
Adding a group's buckets together takes in just its own uploads, and changes no total, range or verdict.
Deciding which group a histogram is in, ranking the groups, finding the baseline's row and rounding the
gap are only tested. So is that a card's switch leaves the steps alone, and that grouping leaves the
merged counts, the window and the warnings alone.

## Your work, through edits and reloads

- What you choose outlasts edits and reloads, except where this section says, and pasting over the text
  is an edit. Clear, Open files and the examples start afresh, with no choices on the cards, ticks,
  moved ends or grouping of yours.
- Each tab has its own work. A new tab starts from whichever was changed last, and only that one is sure
  to outlast its tab.
- A card's choices stay with its histogram when others are pasted in or taken out. Where a histogram has
  several cards, each one's stay with the snapshots that it had. They're for the edges as they're
  written, so they don't apply once those are changed.
- A label or a group that the paste no longer has stays chosen, and the group has no uploads. Changing
  the grouping drops the baseline and the group that's shown alone.

An unnamed table's or CSV's number can change, so it has to be found again after each edit. That goes
for its card's choices, for showing it alone and for picking it as the baseline.

- It's the same one if it has the same rows. It also is if it's in the same place and had one count
  corrected, or some rows added or taken out together, or if it's a table that kept most of its rows
  that have uploads. It may be unreadable along the way, as while you type. Pasting another over it
  passes for a correction if they differ in no more than that.
- One edit that changes more makes it another histogram, with no choices. So does giving it a name, or
  moving it and correcting it at once.
- One that's taken out gets its choices again if it's put back with the same rows, unless it had a twin
  or no uploads. Until then, if it was shown alone or was the baseline, it stays chosen as "server 1
  (gone)".
- If an edit leaves no telling which it was, its choices are dropped, so one that was off comes back on.
  That's so if you delete one of two neighbors with the same counts, or paste a copy next to one, or if
  it could now be either of two.

## Working on it

    stet prove --thorough && stet test --thorough --scripts   # checks it
    stet release                                              # writes the site to site/dist

### The code

| In site/src | |
|-|-|
| reading/ | Turns the paste into snapshots, starting from paste.stet. unnamed.stet finds an unnamed table again after an edit |
| stages/ | intake.stet runs the stages in order. histories.stet splits each histogram's snapshots into *runs* with one set of edges, runs.stet recognizes their counts, sources.stet makes their steps and slips.stet questions their restarts. cards.stet finds each run's choices, ends.stet keeps the window's moved ends, and unticked.stet states the promise about unticked names |
| rules/ | The ticked names, restarts, differences, the window, the merge, the bounds, joining a CSV's estimates, and dividing and comparing groups. guarantees.stet states the promises about real times |
| work.stet, workspace.stet | All that's saved, and the page's state with the stages joined up |
| edits.stet | Moves the choices along with their histograms when the paste is edited |
| old_work.stet | Opens work that an earlier version saved |
| breakdown.stet, caveats.stet | Each group's row, and the warnings |
| charts/, views/ | The geometry of the drawings, and the markup |
| tests/ | A file for each subject that spans several modules, the shared helpers, and the simulated servers. A test of one module is beside it |

It uses Stet's look, data_table, panes, code_view, uploads, icons, tabs, menus, toasts, tooltips and
range_slider. There's no part for charts, so those are drawn here. It leaves out dialog, since replacing
a paste offers Undo in a toast in place of a question, and extra/undo, since that one step needs no
history. The names are plain checkboxes and not combobox's MultiSelect, which would hide the unticked
ones. The breakdown is a data_table with its own cards for a phone, since the table's would also replace
it on a laptop. The second stage's groups are plain `details`, since tree_view keeps the focus and the
arrow keys, which the cards' fields need.

### The tests

- Simulated servers, whose uploads' real times are known, check the pipeline from the pasted text on.
  They have their own edges, units and scrape times. They crash, and their upgrades change names,
  labels, edges and units. Their scrapes are late, damaged, unplaced and mixed with other histograms,
  and some have only unticked names. They only restart where the rules above can see it.
- The same servers are grouped by server, edges and labels. Each group must hold just its own uploads,
  be compared as their real times allow with every baseline, and match switching off the others.
- A slow, plain version of the rules for scrapes gives the steps, the doubtful restarts and the ledger's
  count for unticked names. It's compared on those servers, and on counts that rise, fall and go missing
  at random.
- Generated pastes check that each snapshot goes to its own server or is left out, under headings that
  are damaged in many ways, and to its own day around midnight. Others have prompts between any two
  lines, or write one server's totals in every form, and with slips.
- Generated files that are opened together must each be read as they would be alone.
- Generated tables and CSVs are added, corrected, moved and taken out, at once, by lines or by keys.
  Each must keep its own choices and get no other's.
- A generated table of counts per interval among scrapes must count just as it does beside labeled ones.
- A server with 10,000 old uploads has its scrapes trimmed and its small histograms reset at random, or
  its times written on a 12-hour clock or newest first. Those uploads must never be accepted without a
  warning.
- Servers with both tables and scrapes must be warned of exactly when an upload is accepted twice.
- Generated regions' downloads are pasted back in. They must keep every upload, and settle no verdict or
  range that their original buckets don't. A damaged one must be reported once and add nothing, and one
  among other lines must have the server, time and steps that its table would.
- Generated runs of moves, edits and reloads check the window against the real times of its ends.
- Generated ranges and shares are read back from their text, and compared with the exact ones.
- Page tests compare the figures and drawings with answers that were worked out separately. One runs
  this README's example.
