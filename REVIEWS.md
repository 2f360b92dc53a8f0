# Reviews

## 2027-01-08, of commit e54b635
**No bug was found.**

### What was tried
This was the built program, in 128 MB of memory except where it says otherwise.
- 13,000 random records and 1,800 settlements, with 25 kills among them. Every reply, `show`, page of `disputes` and latest report matched a separate model, and the added bytes of `nonempty` made each session's usage.
- Eight gateways racing for the same positions, with the collector killed twelve times while busy. All 348,400 acknowledged records were reported as they had been answered.
- Saves that failed for twice the wait. Gateways got `T`, readers were served, and the session that was held up wasn't abandoned.
- The largest numbers, frames in pieces, odd and pipelined lines, half-closed connections, five minutes of silence, odd values of `--wait`, and the scripts for older data.
- Each data file cut short, emptied, removed or altered. The collector refused to start, answered `error try_later` and logged the damage, or still gave all 30,020 reports. A second collector on a link to the folder was refused.
- Six of the largest sessions, collected, shown and reopened at once, and one closed in as little as 32 MB.
- 1.9 million sessions from 40 gateways in 100 seconds. A whole session sent just afterward took 22 seconds to close, which README.md allows.

Power failures, a disk that's really full and a clock that's set back were left to the project's own tests.

### For the owner to decide
These are documented rules or the server library's limits, and so aren't counted as bugs, but each could hurt a user. A record is written (position, bytes up, reason).

1. **A gateway that restarts and keeps its boot number has two sessions billed as one.** Its older session sent (1, 10, time_limit). The newer one, with the same number, sent (1, 20, time_limit) and (2, 30, released). There was one report, called complete, with 40 of the 60 bytes and one overlap, and no settlement can part them. Can every gateway be trusted to take a new boot number?
2. **Rivals can crowd out real usage.** A session of 60,000 positions, each claimed twice, got `Q` for its last 10,000 positions. Those bytes are never billed. The report shows only a missing end, and doesn't say that anything was refused.
3. **After a backup is restored, a reader can miss reports without warning.** A reader had reports 1 and 2, and the data was replaced by a copy that had only report 1. `collect 2` got `error no_such_report` at first. But once two more sessions had closed it gave just report 3, so a reader that first asked then would never see the new report 2. README.md doesn't say what readers should do after a restore.
4. **Anyone who can reach a port can change a bill.** Nothing asks who is settling. And a gateway that was never handed a session sent (2, 5000, released) after its end, which added 5,000 bytes. That report has a `past_end` gap, but the position has only one claim, so an operator can't take the bytes off.
5. **`nonempty` can hide a session whose bytes are in dispute.** After (1, 0, dropped) and its rival (1, 5000, released), billing got nothing, and only an operator's settlement would change that.
6. **`nonempty` gives one kind of report that the ticket leaves out.** Settling 5,000 bytes down to 0 gave a report with `up` 0 and `added_up` -5000. This is the open question in NOTES.md. Without that report, billing would overcharge.
7. **In 128 MB, each port takes 85 connections from one address.** The 86th gateway was closed with no reply, so `simulate --gateways 100 --sessions 20000 --seed 2` failed. The log gives this limit, and README.md doesn't.
8. **Readers can get `error try_later` even in 128 MB.** While eight read a 22 MB report at 100 KB a second, another that asked for a large report got it after 30 seconds. So did six of eight that asked at once and then closed their sending side. Gateways and small pages weren't held up by the slow readers.
9. **Settling a large session by hand publishes all of it each time.** Thirty settlements, 1.5 seconds apart, in a session with 50,000 disputes made thirty reports, which are 270 MB of text for every reader.
10. **A clock that steps forward cuts sessions short.** On a simulated clock, a step of an hour closed a session that had been silent for three seconds. Its next record brought a complete revision, with the right bytes.

## 2027-01-08, a second review, of commit 6dab5a7
**One bug was found.** It publishes wrong reports, but loses no bytes. A record is written (position, bytes up, reason).

### Bug: after a pause, live sessions are reported as abandoned
**Input.** Start the collector on new data with `--wait 5s`, and leave it for six seconds. On one connection, a gateway sends a record for each of 1,000 sessions every second: (1, 10, time_limit), (2, 10, time_limit) and so on, up to (15, 10, released). Half a second after the second round, pause the collector with `kill -STOP`, and resume it eight seconds later with `kill -CONT`. The gateway keeps sending throughout. None of its writes is held up, and all 15,000 records get `A`.

**The right answer** is 1,000 reports, each complete with `up` 150, as there are without the pause. Rule 6 of NOTES.md says that an unfinished session "isn't closed until nothing new has come for the whole wait", and a new record came for each of these every second. Killing the collector for those eight seconds would have earned the gateway time to catch up, by NOTES.md.

**What the program did.** It published 913 of the sessions as incomplete, with `up` 20 and an `end` gap after position 2, though positions 3 to 10 had already been sent to it. It logged nothing about that. Each later got a complete revision 2, so the added bytes are right, but the false reports stay for good.

Each of these gave the same counts in three runs, as did the case above:
- With 100 sessions, 13 were cut short, and with four gateways of 250 each, 652. With four gateways of one session each, none was.
- The pause can be shorter than the wait. Four gateways of 250 sessions sent a round every 4 seconds, and the collector was paused from 3.5 to 5.5 seconds after the first. Again 652 were cut short.

### What else was tried
This was the built program, mostly in 128 MB. It all behaved as documented, apart from the points for the owner below.
- 600,000 interleaved sessions with random identities, all abandoned after a kill and a restart. The same data, grown to 4.6 million reports, still closed, collected and showed the largest sessions.
- 10,000 sessions with 100 rivals each, and 50,000 disputes settled by always asking for the first page.
- The largest sessions closed while twenty slow readers, or twenty slow operators, held memory, and in 32 to 64 MB after 200,000 other sessions.
- Syncs that stalled for 4 to 40 seconds, and syncs and writes that failed with EIO and ENOSPC, injected by strace. No stall cut a session short, and no failed save was acknowledged.
- The data folder removed, or replaced by a copy, while in use. Every later record got `T`.
- Twelve stops by SIGTERM and SIGINT under four gateways and a reader. Each of 208,200 sessions was reported once, and complete.
- 700,000 records saved by commit 61db8fc, with 100,000 sessions still open, and nine kills during the first starts on them. No dispute or report was lost or changed. The older program refused the data after an upgrade.
- Frames that straddled every write for 80 seconds, a bad marker in the middle of a long stream, and 300,000 records sent before any reply was read.
- A port in use, starting on IPv6 and on port 0, all three ports full with 1,024 file descriptors, and the edges of the simulator's options.
- On a simulated clock and disk, a session of two days with a power failure before its last record.

### For the owner to decide
These go on from the first review's list.

11. **A clock that's wrong for a moment cuts sessions short.** With the default wait, a simulated clock went back two hours, and was put right three seconds later. A session that had been silent for under ten seconds was abandoned. Two rules of NOTES.md meet here: the step back starts the wait afresh, and the step forward counts as silence.
12. **Started in the wrong folder, the collector begins again with no data.** A record that it had already billed got `A` again, and was published as a new report 1. Only the log warns of it. With `DATA_THERE=1` it refuses to start instead, which README.md doesn't mention.
13. **Settling away many false ends in one session takes minutes.** Each of 20,000 positions had a first claim that said `dropped`, and a rival that didn't. Choosing the rivals in order took 145 seconds. For 10,000 positions it took 35 seconds, against 3 where no claim was an end. It takes a gateway that calls every record an end, so it isn't counted as a bug.
14. **A frame that's cut short in mid-stream can be accepted.** A gateway sent 45 bytes of a handover to gateway 2, and then its next record. It got `A` and `?`, and the saved handover is to gateway 54529, which is the next marker's two bytes. Only a faulty gateway would send this, but a record has no checksum that would catch it.
