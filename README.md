# Partial Session Record Stitcher
This is a collector that joins the usage records of several mobile gateways into whole data sessions, so that each byte can be billed once.

A data *session* can last for days and pass through several gateways. Each gateway sends a *record* for every stretch that it carried, which gives the session, the stretch's position in it, its bytes up and down, and why it ended. The collector closes a session once it has all of its records, or once the session has been silent for a set *wait*. It then publishes a *report*, with the session's bytes, any records that are missing, and any positions that different records claim.

Gateways stream their records to one TCP port. *Readers*, such as a billing system, collect the reports from another, as JSON. *Operators* can use a third to choose between records that claim the same position.

## Trying it
Build the collector in the project's folder, and start it with a short wait:

    stet build
    tmp/main serve --gateways 127.0.0.1:7000 --readers 127.0.0.1:7001 --wait 5s

In a second terminal, in the same folder, play four gateways that hand over, restart, and lose and repeat records. Then collect the reports, with bash:

    tmp/main simulate --to 127.0.0.1:7000 --sessions 20
    sleep 7
    exec 3<>/dev/tcp/127.0.0.1/7001; echo 'collect 0' >&3; sed '/^end/q' <&3

The simulator prints how many records and bytes were accepted. The last command prints a line of JSON for each report, and then `end` with the last report's number. The reports' `added_up` and `added_down` add up to the accepted bytes. Stop the collector with Ctrl-C. What it saved is in the folder `data`.

The next three sections give the protocols. Before you run it for real, read [Running the collector](#running-the-collector).

## For gateways
A session is identified by the gateway that opened it, that gateway's *boot number* at the time, and the number that it gave the session. A gateway takes a new boot number whenever it starts, so it can reuse session numbers. At a handover, it passes the session's identity and next position to the new gateway.

A record is 47 bytes, and its numbers are unsigned and big-endian.

| Offset | Size | Field |
|-|-|-|
| 0 | 2 | The marker `d5 01` |
| 2 | 4 | The gateway that opened the session |
| 6 | 4 | Its boot number at the time |
| 10 | 4 | The session's number |
| 14 | 4 | The position, counting from 1 through all handovers. Position 1 has to come from the gateway and boot that opened the session |
| 18 | 4 | The gateway that made this record |
| 22 | 4 | Its boot number when it made it |
| 26 | 8 | Bytes up, in this record alone, and at most 10^13 |
| 34 | 8 | Bytes down, likewise |
| 42 | 1 | The reason for closing: 1 `time_limit`, 2 `volume_limit`, 3 `handover`, 4 `released`, 5 `dropped`. The last two end the session |
| 43 | 4 | The next gateway for a handover, and otherwise 0 |

**A record has no checksum,** so one that's cut short in mid-stream may be accepted with wrong values, taken from the bytes that follow it.

Records may be sent in any order, without waiting. Each gets one byte in reply, in order, once it's on disk. Keep reading the replies, and send again any record that got none, which is always safe. A connection that's idle for an hour is closed.

| Reply | Meaning |
|-|-|
| `A` | Accepted and counted |
| `D` | A duplicate of an accepted record, which isn't counted again |
| `O` | An overlap: a different record counts for this position, because it came first or an operator chose it. This one is reported as its rival, and isn't counted |
| `I` | Refused, because a field is invalid |
| `Q` | Refused, because the session has 100,000 records, counting rivals, or the position has 100 rivals |
| `T` | It may not have been saved. The connection closes, so send it again later |
| `?` | The marker is missing. The connection closes |

Accepted records and rivals share a session's limit, even if that leaves its later records refused and uncounted.

## For readers
A session is closed within about a second of getting the last record that it lacked up to its end, or else of its wait running out. It takes longer if tens of thousands fall due together or the disk is slow, and a pause or a clock step may lengthen a wait. Closing it publishes a *report*. Reports are numbered from 1, and never change, unless [a backup is restored](#data).

Send the line `collect N`, where N is the last report that you have, or 0. The reply is a page of later reports, one on each line, and then `end M`, where M is the N to send next. If M is N, there's nothing new yet. The other replies are `error no_such_report`, and `error bad_request` and `error try_later`, which close the connection. So do five idle minutes.

To be spared the sessions that have nothing to bill, send `collect N nonempty`. The reply is the same, but without the *empty* reports, whose `usage` has `up` 0 and `down` 0, complete or not. M moves past those, so a page may have no reports though more follow: go on until M is N. **A report that takes back bytes is never left out.** If a settlement brings a session's usage down to 0, you get that report, with its negative `added_up` or `added_down`.

This report, spread over several lines, is of a session that lost its second record and its end:

    {"report":1,"session":{"gateway":1,"boot":1,"number":7},"revision":1,
     "closed_at":"2027-03-01T09:00:11.030Z","added_up":14,"added_down":140,
     "usage":{"is_complete":false,"up":14,"down":140,
      "portions":[
       {"from":{"gateway":1,"boot":1},"first":1,"last":1,"up":5,"down":50,"reason":{"handover":2}},
       {"from":{"gateway":1,"boot":1},"first":3,"last":3,"up":9,"down":90,"reason":"time_limit"}],
      "gaps":[{"kind":"records","after":1,"before":3},{"kind":"end","after":3,"before":null}],
      "overlaps":[{"position":3,
       "accepted":{"from":{"gateway":1,"boot":1},"up":9,"down":90,"reason":"time_limit"},
       "rivals":[{"from":{"gateway":2,"boot":1},"up":7,"down":70,"reason":"released"}]}]}}

A portion is an unbroken run of records from one gateway. A gap lies between the accepted positions `after` and `before`, and has one of these kinds:

| Kind | Meaning |
|-|-|
| `beginning`, `records`, `end` | Records are missing at the start, in the middle or at the end |
| `handover` | The gateway changed without a handover, or the next record isn't from the one that was handed over to |
| `restart` | Both records are from one gateway, which restarted between them |
| `past_end` | There's a record right after one that ended the session |

**A session can be reported more than once.** A new record or settlement for a closed session opens it again, and its next report has a higher `revision`, which replaces the earlier ones. So either keep each session's latest `usage`, or add up `added_up` and `added_down`, which count each byte once. Totals can reach 10^18, so read them as 64-bit integers.

**`added_up` and `added_down` can be negative,** when an operator has chosen a smaller claim, so read them as signed. An overlap that's settled has `"settled":true` after its `rivals`, and one in dispute has no such field.

## For operators
A position's *claims* are its distinct saved records, numbered from 1 in order of arrival, for good. A position with several is *in dispute* until it's settled, and again whenever a new rival comes. The first claim counts until an operator chooses, and then the chosen one does.

Each request is a line. `G B N` is a session's gateway, boot and number, and `P` is a position. Every number is decimal, from 0 to 4294967295.

| Request | Reply |
|-|-|
| `disputes` | A line for each of the first 100 positions in dispute, ordered by gateway, boot, number and position, and then `end` |
| `disputes G B N P` | The same, starting after that place, which needn't exist |
| `show G B N` | A line with `session`, `is_open`, `revision` (the latest published, or 0) and the `usage` that a report would have now, and then `end`. Or just `error no_such_session` |
| `settle G B N P K of C` | `ok`, once the choice of claim K, of the C that you saw, is on disk |

In a dispute's line, `counted` is the number of the claim that counts:

    {"session":{"gateway":1,"boot":1,"number":7},"position":2,"counted":1,"claims":[
     {"from":{"gateway":1,"boot":1},"up":0,"down":0,"reason":"dropped"},
     {"from":{"gateway":2,"boot":1},"up":5000,"down":50000,"reason":"time_limit"}]}

Here `settle 1 1 7 2 2 of 2` makes the second claim the accepted part, and the first its rival. You may confirm the claim that already counts, or choose again later. Repeating the settlement that's in force changes nothing. Any other brings a new report: at once if the session then has every position up to its first end and none after, and otherwise when the wait since its last new record is over, which may be already.

A refused settlement changes nothing, and gets the first of these that applies:

| Reply | Meaning |
|-|-|
| `error no_such_session` | The session has no saved record |
| `error no_overlap` | The position has fewer than two claims |
| `error changed` | It doesn't have exactly C claims, so look again |
| `error no_such_claim` | K isn't from 1 to C |

Those leave the connection open. As for readers, `error bad_request`, `error try_later` and five idle minutes close it. A settlement that got `try_later`, or no reply, may still have been saved.

## Running the collector
`tmp/main serve` takes these options, and runs until it gets SIGTERM or SIGINT.

| Option | Meaning |
|-|-|
| `--gateways HOST:PORT` | Where gateways send records. It's required |
| `--readers HOST:PORT` | Where readers collect reports. It's required |
| `--operators HOST:PORT` | Where operators settle claims. Without it, there's no such port |
| `--wait TIME` | How long an unfinished session may be silent before it's closed. It has to be more than `0s`, and is an hour by default |
| `--data PATH` | The folder where everything is saved. By default it's `data`, in the current folder |

**There's no sign-in.** Anyone who can reach a port may use it, including the operators' port, so listen only where gateways, readers and operators are trusted.

### Data
Nothing is ever removed from the data folder, and only one collector can use it at a time.

**Started in the wrong folder, the collector begins with no data, and would bill records again.** So after its first start, set `DATA_THERE=1` in its environment. It then refuses to start unless it finds its data.

**After you restore the folder from a backup, every reader must start again from `collect 0`, replacing what it had.** Whatever was saved since the backup is gone, including acknowledged records, settlements and reports, and those reports' numbers are used again for others. The collector can't tell that it was restored, so a reader that goes on from its last number may miss reports with no warning.

Data from before there were settlements opens with its overlaps in dispute. The first start reads all of its records to find them, and the earlier program may refuse the data afterward. A version that timed waits by the machine's clock may also refuse it, once that clock has stepped.

### Waits and clocks
Each new record, whether it's accepted or a rival, starts its session's wait afresh. A repeated or refused record doesn't, and nor does a settlement. Time spent waiting for a slow save counts toward a session's wait, if its gateway sends nothing until it's answered, so choose a wait that's much longer than your slowest saves.

While the collector runs, neither a pause nor a step of the machine's clock shortens a wait. Either may put off abandoning a silent session by up to one more wait, so that gateways can catch up, and whole sessions still close at once. **Across a restart there's only the machine's clock to go by.** If it moves forward while the collector is stopped, that counts as silence, and may cut open sessions short, so set it right before a start. A report's `closed_at` is always by the machine's clock.

### Memory and connections
Allow the collector at least 128 MB of memory. It starts with less, but a reader may then be told to try later whenever it comes to a very large report. Even with 128, a connection may be reset if one of the largest reports is published while many others are being read. It's then enough to ask again.

**Memory also limits the connections.** In 128 MB, each port takes 85 at once, or 128 if there's no port for operators. A gateway over the limit is closed with no reply, and a reader or an operator gets `error try_later` first. For more, allow 1.5 MB for each connection to the busiest port, and a few to spare: 160 MB for 100 gateways, or 256 MB for up to 170. The collector goes by `STET_MEMORY`, as in `STET_MEMORY=160M`, or else by its container's or machine's memory. It takes fewer connections if it's short of file descriptors, or if most come from one public address, and it logs when a port is full.

### Exit codes
| Code | Meaning |
|-|-|
| 0 | It stopped cleanly |
| 1 | It couldn't listen on one of its ports, or failed for a reason that isn't listed here. `simulate` also exits with 1 if it can't connect or a record is refused |
| 2 | An option or a setting is invalid, `DATA_THERE=1` is set and there's no data, or this version can't use the data |
| 3 | Another collector is using the data |
| 4 | The data is damaged |
| 101 | It met a bug outside any request |
| 102 | It ran out of memory |
| 143 | Stopping it interrupted a write |

### Speed
On four cores and in 128 MB, the collector took 2 million records from eight simulated gateways in 55 seconds, using 60 MB of memory and 165 MB of disk. Among those records, the slowest page of `disputes` took 12 ms. Skipping 200,000 empty reports took 0.2 seconds, in 800 requests.

## What's proved
`stet prove` shows that these hold for every input. They assume that Stet's store works as documented, both in its tables and in saving a change before it says so.

When a record arrives (src/receiving.stet, src/gateways.stet and src/wire.stet):
- A valid record is accepted exactly when its position is empty and its session isn't full. A repeat of an accepted record is a duplicate, and no record displaces one. Only a new record gets `Q`, and only if its position has 100 rivals or the collector's count of its session's records has reached 100,000.
- A record that's answered `A`, `D` or `O` is saved, and one that's answered `I` or `Q` isn't. One that got `T`, or no reply, may have been.
- No reply but `T` or `?` is sent until the save has succeeded.
- A new part or rival leaves its session open and starts its wait afresh, and a repeated or refused record changes nothing.
- A record changes no session with another opening gateway, boot or number, so a reused number can't touch the older session, as long as the gateway took a new boot number.
- A record that this program encodes is decoded unchanged.

A report is made of all the records that are saved for its session when it's closed, and no other's (src/closing.stet, src/usage.stet and src/stitch.stet):
- Its bytes are the sum of the accepted parts, and its portions add up to the same.
- It's called complete exactly when it has a beginning, an end and no gaps, including at handovers. So it isn't complete if a gateway restarted between two of its own records in a row.
- Each place where something is missing is listed as a gap, and no other place is. The overlaps are just the positions that have rivals, with all of those.

When an operator settles (src/settling.stet, src/slot.stet and src/operators.stet):
- The reply is the first refusal above that applies, or else `ok`, which isn't sent until the save has succeeded.
- The chosen claim then counts. No claim is lost, altered, renumbered or invented, and no other position or session changes.
- A refused or repeated settlement changes nothing. Any other leaves its session open for a report, without restarting its wait or using its room.

What's proved of a report's `usage` is also proved of the one that `show` gives.

When a reader collects a page (src/readers.stet):
- Of the reports that the page covers, `nonempty` leaves out exactly those whose usage and added bytes are all 0, and plain `collect` leaves out none. The rest are unchanged and in order.
- What's left out makes no difference to the sum of any session's `added_up` or `added_down`.

Every change to the saved data keeps these rules, and so must any that a later version adds (`State.rules` in src/state.stet). They're also checked as the collector runs, and a change that broke one wouldn't be saved:
- No claim or published report is changed, renumbered or removed.
- Which claim counts can change only as its position is settled, and only to a claim that it already had.
- Report numbers never skip or go back.

These are proved of data that this version saved from the start (src/validity.stet). They're neither proved nor checked of data that an earlier version saved:
- A session's `added_up` and `added_down` add up to its latest usage, and its latest `revision` is the number of its reports.
- Each saved record's session is either still open, or has a latest report that accounts for all of its records.
- A session is marked *ready*, to be closed without waiting, only if it has every position up to its first end, and none after. A new settlement always marks such a session.
- Reports are numbered from 1, with none missing. A page covers the next ones after N, each once and in order, and covers none only if none follows N (src/readers.stet).

## What's checked as it runs
A session is closed only if it's ready, or has had nothing new for the whole wait, by the times that src/closer.stet chooses. Finding such sessions isn't proved, so each one is checked as it's closed. It's proved that no report is published for one that fails the check.

## What's only tested
`stet test --scripts` runs the tests. Those in src/scenes/ run the whole collector on a simulated network, disk and clock, and the scripts in test/ run the built program.

These are tested of records and reports:
- A record's bytes are laid out as in the table above, and invalid records are refused (src/wire.tests). A stream is cut into records, which are passed to the store, and each reply has the right letter (src/scenes/gateways.tests).
- A session's rivals count toward its limit of records (test/largest.py).
- Each gap has the right kind, portions are divided in the right places and say the right things, and a report's lists are in order and have no repeats. Every reply and report, and its time, is compared with a plain model's (src/model.tests).
- The simulator's sessions are complete unless it's asked for trouble, and their bytes are reported once (src/traffic.tests and test/simulated_network.py).

These are tested of closing:
- A session does get closed once it's due (src/model.tests), and closing uses the right time and `--wait`. Neither steady traffic nor a slow disk keeps a silent session open (src/scenes/waiting.tests).
- Gateways get up to a minute to reconnect after a start or a failed save (src/scenes/waiting.tests and failures.tests).
- No pause or clock step cuts short a session whose gateway kept sending, and recurring ones don't keep a silent one open (src/scenes/pauses.tests, clock_steps.tests and upsets.tests). Steps are only simulated, and test/paused.py pauses the built program.

These are tested of readers and operators:
- Each request is read and passed to the proved code, and its reply has the right words, JSON and `end` line (src/scenes/readers.tests and operators.tests, and src/page_text.tests). Long lines are refused, and idle connections are closed after five minutes (src/scenes/connections.tests).
- A reader of `nonempty` gets each report with bytes once from page to page, whatever other readers ask (src/scenes/nonempty.tests), and its latest report of a session has the latest totals (src/model.tests). Each page comes promptly through 200,000 empty reports (test/many_empty.py).
- `disputes` lists just the positions in dispute, in order and a hundred at a time, and shows each claim under its right number (src/model.tests and src/scenes/operators.tests).
- Settling away false ends takes about as long as settling other claims (test/false_ends.py).

These are tested of running the collector:
- Acknowledged records and settlements, and published reports, survive crashes, power failures and a full disk. Gateways, readers and operators can act at the same time (src/scenes/).
- Older data opens with its overlaps in dispute and its reports unchanged (test/older_data.py), and its empty reports can be skipped (test/older_reports.py).
- A reader who starts again after a restore gets just the restored data's reports, and the new ones (test/restored.py).
- The collector refuses to start, with exit code 1, 2 or 3, if a port is taken, the wait is 0, `DATA_THERE=1` finds no data or the data is in use (test/refused_starts.py).
- A port takes 85 connections, or 128 gateways if there's no port for operators, and a client over the limit sees what's described above. 100 gateways are served in 160 MB (test/many_gateways.py).
- The largest sessions make reports of up to 22 MB, and twenty readers collect them at once in 128 MB of memory (test/largest.py). Operators list, show and settle them in as much, even when all of a session has to be searched for its new end (test/largest_disputes.py).

## Where things are
| Place | What's there |
|-|-|
| SPEC.md, NOTES.md | The owner's brief, and the rules that must always hold, with the finer ones that this page leaves out |
| src/main.stet | The options, and the opening of the data and the ports |
| src/gateways.stet, wire.stet | The gateways' port, and a record's bytes |
| src/readers.stet, operators.stet | The other two ports. line_port.stet has what they share, and page_text.stet writes their JSON |
| src/state.stet | The saved tables and their rules. Its parts receiving.stet, closing.stet and settling.stet change them, usage.stet reads a session from them, and validity.stet says how they agree |
| src/record.stet, slot.stet, progress.stet, report.stet | A record, the claims for one position, what's kept about a session, and a report |
| src/stitch.stet | The joining of a session's records into portions, gaps and overlaps |
| src/closer.stet | When a session may be closed. It explains how catch_up.stet and steady_clock.stet allow for outages, pauses and clock steps |
| src/simulator.stet, traffic.stet | The simulated gateways, and the records that they make up |
| src/*.tests | The tests of the module with the same name. model.tests has the plain model, and samples.tests has records for any test |
| src/scenes/ | The tests of the whole collector, with a file for each subject. helpers.tests has what they share |
| test/ | The scripts that run the built program. support/ has what they share, and the older data |
| package.stet, saved/, proofs/ | What the program may reach, the layouts that `stet accept` has recorded, and the proofs that `stet prove` has kept |
