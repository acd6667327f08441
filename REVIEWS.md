# Reviews

Bugs 1 to 4, 6 and 7 have since been fixed. README.md gives the other bugs, and the questions, as limits.

## 2027-01-09, at d3a471e

The review found five bugs. The first four each show a wrong "Met" with no warning.

**What was tried,** all on the built page in Chromium:

- 298 generated fleets with restarts and mismatched edges, against a separate model. The accepted
  counts, ranges and verdicts all agreed, and each download that could be read back kept its uploads
  and settled no new verdict.
- Files opened together and in either order, CSVs cut short or given twice, edits after a choice,
  Undo, a reload, a second tab, a phone's width, and the gaps listed at the end.
- Pastes of 3 to 4 MB in seven shapes, each of which took under 10 s. One of 5.6 MB was answered, and
  the page said that it couldn't be saved.

Below, the target is 99% within 3 s, and "the CSV of a, b, c" is:

    above_ms,up_to_ms,uploads,at_least,at_most
    0,1000,a,a,a
    1000,3000,b,b,b
    3000,inf,c,c,c

### 1. A file takes the server and time of the file opened before it

Choose these two together in "Open files", in this order:

    server web-1                      edges ms 1000 3000 inf
    edges ms 1000 3000 inf            14:20 9000 900 0
    14:00 100 20 0                    14:25 9100 910 10
    14:05 200 40 0                    14:30 9200 920 20
    14:10 300 60 0                    14:35 9300 930 30
    14:15 400 80 0

- **Right:** two servers, 720 accepted, Missed, as the other order gives. The second file names no
  server, and the order of the files shouldn't change the verdict.
- **Seen:** one server, web-1, with 10,140 accepted, Met and no warning. The second server's old
  uploads are counted as web-1's new ones. Scrapes with no `instance` label do the same.

A downloaded CSV never has a name or a time, so this can happen to any that's opened after another file:

- Open `server eu` with the CSV of 9000, 1000, 0, and then the bare CSV of 600, 100, 300. The ticket
  has the second numbered, for 11,000 and Missed. It's left out, since "eu already has a snapshot for
  this time", for 10,000 and Met.
- Open web-3's scrape under `@ 14:00` (`le` of 1, 3 and +Inf, with 0, 0, 0), the CSV of 600, 100, 300,
  and web-3's scrape under `@ 14:05` (90, 100, 100). The ticket's case 6 has a warning that names the
  CSV's uploads. There's none: 100 are accepted, and it's Met.

### 2. Taking out one unnamed CSV switches off another

Open three files: the CSVs of 500, 0, 0, of 600, 100, 300, and of 9000, 1000, 0. Switch off "server 1".
11,000 are accepted, and it's Missed. Now delete that first CSV's four lines from the paste.

- **Right:** still 11,000 and Missed. README.md says that what's chosen for a histogram "stays with it
  when other histograms are pasted in or taken out".
- **Seen:** the slow CSV, which nobody switched off, is off. 10,000 are accepted, and it's Met with no
  warning. Pasting another CSV above one that's off moves the switch too, and deleting a CSV that's
  shown alone shows the next one in its place.

### 3. A histogram that's switched off comes back on when an earlier scrape is added

Paste scrapes of `upload_seconds_bucket`, with `le` of 1, 3 and +Inf, for two instances. Both have 0, 0, 0
at 14:00. At 14:05, `web-1` has 80, 90, 100, and `load` has 9000, 10000, 10000. Switch off `load`. 100 are
accepted, and it's Missed. Now add this at the top, from before an upgrade:

    @ 13:55
    upload_seconds_bucket{instance="load",le="2"} 0
    upload_seconds_bucket{instance="load",le="+Inf"} 0

- **Right:** the card that was switched off stays off, for 100 and Missed, by the same rule as in bug 2.
- **Seen:** it's on again. 10,100 are accepted, and it's Met with no warning. Likewise, if a table's
  "(old)" and "(new)" cards are both off, deleting the old edges and rows switches the new ones on.

### 4. A download that's cut short in its last cell turns estimates into a verdict

Paste `edges ms 1000 4000 inf` and the row `9860 120 20`, which is Can't tell. Download the CSV on Round
buckets, remove its last two bytes, and open it:

    above_ms,up_to_ms,uploads,at_least,at_most
    0,1000,9860,9860,9860
    1000,2000,40,0,120
    2000,inf,100,20,14

- **Right:** it's reported as damaged, or stays Can't tell, as the whole file does. No row can hold 100
  uploads, at least 20 and at most 14. SPEC.md allows Met only if it holds wherever the uploads fell in
  their original buckets.
- **Seen:** Met, "even if each was as slow as its bucket allows", with p99 between 1 s and 2 s and no
  warning. The original range is 1 s – 4 s. A row such as `3000,inf,0,500,500` is accepted too, as 0.

### 5. An HTTP `Server:` header renames the server

Paste four pages as `curl -i` prints them. Each has its own `server` and `@` lines, then
`HTTP/1.1 200 OK`, `Server: nginx` and `Content-Type: text/plain`, and then buckets with `le` of 1, 3 and
+Inf and no other label. web-1 has 100, 100, 100 at 14:00:00, and 190, 190, 200 at 14:05:00. web-2 has
9000 in each at 14:00:02, and 9100 in each at 14:05:02.

- **Right:** two servers, 200 accepted and Missed, with the headers reported. README.md calls anything
  that a command prints "an ordinary stray line".
- **Seen:** one server, "nginx", with two restarts, 18,200 accepted and Met. There are warnings about
  the other headers and one restart, but none about this line.

### For the owner to decide

Each of these was seen, and follows the rules as they stand. There's no warning unless one is mentioned.

1. **Should one server's CSVs ever be subtracted from each other?** Under `server eu`, put the CSVs of
   900, 50, 50, of 1900, 60, 50, of 2900, 70, 50, and of 3900, 80, 50, each under its own hour's `@` line.
   They're taken for running totals, and not as a guess. 3,030 of the 10,060 uploads are accepted, none
   of the 200 slow ones among them, and it's Met. A table of those counts per interval does the same.
2. **Is one row enough to be sure that counts are cumulative?** With `edges ms 1000 3000 inf`, the row
   `10 1000 1005` is Met and isn't a guess. If those are separate counts, half took over 3 s.
3. **Should a CSV that's left out of the window always be warned of?** One that's pasted below
   `@ 14:00`, among scrapes from 14:00 and 14:05, is left out with just a line in the ledger.
4. **Should the download carry the original buckets?** This is README.md's question. The first
   example's Round download comes back as "could be anything", with a warning that suggests Exact. Its
   Exact download is then refused for having one row.
5. **Should the same unnamed CSV twice be questioned?** It counts twice, and every download has the same
   file name. So does a table under `server web-1` beside scrapes of `instance="web-1:9100"`.
6. **Should a histogram that's missing from its server's last scrape be warned of?** If the paste ends
   before that scrape's `status="504"` lines, their timeouts are lost, and it's Met.
7. **Should names that are never in one scrape be asked about?** Another instance's `gc_pause_seconds`
   is counted as uploads, and turns a miss into Met. The answer does list both names.
8. **Should a restart that follows from a wrong time be warned of?** Scrapes from 00:05 and the evening
   before's 23:55, or from 12:55 and 1:00 on a dated 12-hour clock, bring in all the old uploads. It's Met.
9. **Should a doubtful restart still allow Met?** One mistyped `le` brings in 9,000 old uploads. There's
   a warning, but none beside the verdict. A histogram that was trimmed from the first scrape brings in
   its old uploads with no warning, if they're fewer than that scrape's.
10. **Should `#` begin a comment in a server's name?** `server web #1` and `server web #2` are one
    server, "web". With the tables of bug 1, that's 10,140 and Met.

## 2027-01-09, second review, at 49498f8

This review looked where the first didn't, and found four more bugs. Each shows a wrong "Met", and all
but bug 8 do so with no warning. The code hasn't changed, so the numbers carry on from the first's.

**What was tried,** all on the released page in Chromium:

- 150 generated fleets, grouped by a label and with the window moved, against a separate model. Every
  group's uploads, range, verdicts and comparison agreed, as did the verdicts of a group shown alone.
- About 6,000 random edits, switches, choices and window moves, in 312 runs. There was no error, and a
  reload after each run gave the same answer.
- Damaged headings, tables among scrapes, odd labels, an edge of 0, the years 0 and 9999, counts of a
  trillion, other line endings, a paste with a picture beside its text, and dragging pins and thumbs.
- Editing a paste of 3.3 MB, which took about 2 s a key, and pastes with 60,000 bad lines, which opened
  in under 5 s. "Every edge" took 38 s for 200 servers that each had 30 edges of their own.

Below, the target is 99% within 3 s. A scrape's three counts are those of `upload_seconds_bucket` with
`le` of 1, 3 and +Inf.

### 6. A table between two scrapes brings in all of the server's old uploads

Paste scrapes of `instance="web-1"` with 20000 in each bucket at 13:55, and 20180, 20192, 20200 at 14:20.
Add that server's counts per interval, as a dashboard with other edges would give them:

    server web-1
    edges ms 500 3000 inf
    14:00 40 9 1
    14:05 38 10 2
    14:10 41 6 3
    14:15 39 9 2

- **Right:** Missed, or at least a warning. The scrapes show that 200 uploads came in the window, 8 of
  them slow, and no total fell. The scrapes alone are Missed, and so is the table alone. With a `status`
  label on the scrapes, it's Missed with the warning about counting twice.
- **Seen:** two restarts, 20,400 accepted, p99 of 1 s or less, and Met. There's no warning and no guess.
  The table's 200 uploads are counted twice, and the 20,000 from before 13:55 are counted too.

### 7. A damaged heading can be passed over in silence, which merges two servers

Under `server photo_web-1`, paste unlabeled scrapes of 0, 0, 0 at 14:00 and 90, 90, 100 at 14:05. Then
write `server:photo_web-2`, with no space, over 9000, 9000, 9010 at 14:06 and 9100, 9100, 9110 at 14:10.

- **Right:** the line is reported and what's under it is left out, for 100 accepted and Missed, as with
  `server:web-2`. That's README.md's rule for a `server` line with a slip in it. With the space, there
  are two servers, 200 accepted and Missed.
- **Seen:** one server, 9,110 accepted, Met, and nothing reported. The second server's old uploads count
  as the first's new ones. The bare name `photo_web-2` does the same. So do `server_web-2` and
  `serverphoto_web-2` between the two tables of bug 1.

### 8. A heading that begins with a digit or a dash doesn't end the server before it

In bug 7's paste, write the second heading as `2. server web-2` or `--- web-2 ---`.

- **Right:** what's under it is left out, for 100 and Missed, by the same rule.
- **Seen:** one server, 9,110 accepted and Met. The line is reported, but as "These counts need a line
  such as “edges ms 100 250 1000 inf” above them", and all that's under it goes to photo_web-1. Those
  headings, and `10.0.0.2`, also merge the two tables of bug 1.

### 9. A file whose lines end in a bare carriage return is lost

Open these two together, the first with CR alone at the end of each line, as old Mac exports have:

    server web-1                      server web-2
    edges ms 1000 3000 inf            edges ms 1000 3000 inf
    600 100 300                       9000 1000 0

- **Right:** 11,000 accepted and Missed, as with LF or CRLF, or else the file is reported.
- **Seen:** only web-2, with 10,000 accepted, Met and no warning, though the editor does mark each CR.
  Typing a space at the end of the paste changes the answer to 11,000 and Missed.

### For the owner to decide

Each of these was seen, and follows the rules as they stand. There's no warning unless one is mentioned.

11. **Should one worker's restart count as its whole server's?** Under one `instance`, `worker="1"` goes
    from 9100 in each bucket to 40, 45, 50, and `worker="2"` from 9000 in each to 9040, 9045, 9050. There
    were 100 uploads, 10 of them slow. Both count from zero, so 9,100 are accepted and it's Met. A
    worker's old uploads are less than the sum of all of them, so the warning about those isn't given.
12. **Should a rollback count from zero?** `version="1"` has 50, 50, 60 at 14:00. At 14:05 there's only
    `version="2"`, with 50 in each, and at 14:10 only `version="1"` again, with 500, 500, 510. Its old
    counts are subtracted, which loses all 10 slow uploads. 500 of the 560 are accepted, and it's Met.
13. **Should a server that stops early be warned of, as a late one is?** web-1 is scraped at 14:00, 14:05
    and 14:10, and web-2 only at 14:00, as if it had hung. The answer is headed "14:00 to 14:10 ·
    2 servers" and is Met, though it has nothing from web-2.
14. **Should a new, unticked name be warned of?** Tick `upload_seconds`, and then add a scrape in which an
    upgrade has renamed it. Its 100 uploads, 80 of them slow, show only in the ledger, and it's Met.
15. **Should an added edge cost a step?** The page suggests an edge at 3 s. Paste one scrape from before
    that upgrade and two from after. The old one is left out, with a warning that it "lacks some of the
    buckets". The first 100 uploads since the upgrade, 50 of them slow, aren't accepted, and it's Met.
16. **Should doubt go by how much a split could narrow the range?** Server a has `le 1.1s inf` and
    `100000 100000`, and b has `le 1s 5s inf` and `0 2000 2000`. p99 is 1 s – 5 s, and the page blames a's
    bucket most and says to split it first. That can take 0.1 s off at most. One edge in b's takes off 2 s.
17. **Should a tie between days be warned of?** One server has dated scrapes from 14:00 on the 8th, and
    14:00 and 14:05 on the 9th. A slow one has just 14:00 and 14:05, and is put on the 8th. With the
    window on the 9th, its uploads are "Outside the window", and it's Met.
18. **Should an end that's put back at the slider's limit follow the paste again?** Move the end back a
    stop and forward again, and then add a later, slow scrape. It's outside the window, and it's still Met.
19. **Should ignored lines that have an `le` label be reported?** A slow server whose lines are named
    `upload_seconds_bucket:sum`, as a recording rule might name them, is dropped whole, and it's Met.
