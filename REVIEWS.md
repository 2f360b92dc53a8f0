# Reviews

## 2027-01-08, of commit e54b635
**No bug was found.**

### What was tried
This was the built program, in 128 MB of memory except where it says otherwise.
- 13,000 random records and 1,800 settlements, with 25 kills among them. Every reply, `show`, page of `disputes` and latest report matched a separate model, and the added bytes of `nonempty` made each session's usage.
- Eight gateways racing for the same positions, with the collector killed twelve times while busy. All 348,400 acknowledged records were reported as they had been answered.
- Saves that failed for twice the wait. Gateways got `T`, readers were served, and the session that was held up wasn't abandoned.
- The largest numbers, frames in pieces, odd and pipelined lines, half-closed connections, five minutes of silence, odd values of `--wait`, and the scripts for older data.
- Each data file cut short, emptied, removed or altered. The collector refused to start, answered `error try_later` and logged the damage, or still gave all 30,020 reports. A second collector on a link to the folder was refused.
- Six of the largest sessions, collected, shown and reopened at once, and one closed in as little as 32 MB.
- 1.9 million sessions from 40 gateways in 100 seconds. A whole session sent just afterward took 22 seconds to close, which README.md allows.

Power failures, a disk that's really full and a clock that's set back were left to the project's own tests.

### For the owner to decide
These are documented rules or the server library's limits, and so aren't counted as bugs, but each could hurt a user. A record is written (position, bytes up, reason).

1. **A gateway that restarts and keeps its boot number has two sessions billed as one.** Its older session sent (1, 10, time_limit). The newer one, with the same number, sent (1, 20, time_limit) and (2, 30, released). There was one report, called complete, with 40 of the 60 bytes and one overlap, and no settlement can part them. Can every gateway be trusted to take a new boot number?
2. **Rivals can crowd out real usage.** A session of 60,000 positions, each claimed twice, got `Q` for its last 10,000 positions. Those bytes are never billed. The report shows only a missing end, and doesn't say that anything was refused.
3. **After a backup is restored, a reader can miss reports without warning.** A reader had reports 1 and 2, and the data was replaced by a copy that had only report 1. `collect 2` got `error no_such_report` at first. But once two more sessions had closed it gave just report 3, so a reader that first asked then would never see the new report 2. README.md doesn't say what readers should do after a restore.
4. **Anyone who can reach a port can change a bill.** Nothing asks who is settling. And a gateway that was never handed a session sent (2, 5000, released) after its end, which added 5,000 bytes. That report has a `past_end` gap, but the position has only one claim, so an operator can't take the bytes off.
5. **`nonempty` can hide a session whose bytes are in dispute.** After (1, 0, dropped) and its rival (1, 5000, released), billing got nothing, and only an operator's settlement would change that.
6. **`nonempty` gives one kind of report that the ticket leaves out.** Settling 5,000 bytes down to 0 gave a report with `up` 0 and `added_up` -5000. This is the open question in NOTES.md. Without that report, billing would overcharge.
7. **In 128 MB, each port takes 85 connections from one address.** The 86th gateway was closed with no reply, so `simulate --gateways 100 --sessions 20000 --seed 2` failed. The log gives this limit, and README.md doesn't.
8. **Readers can get `error try_later` even in 128 MB.** While eight read a 22 MB report at 100 KB a second, another that asked for a large report got it after 30 seconds. So did six of eight that asked at once and then closed their sending side. Gateways and small pages weren't held up by the slow readers.
9. **Settling a large session by hand publishes all of it each time.** Thirty settlements, 1.5 seconds apart, in a session with 50,000 disputes made thirty reports, which are 270 MB of text for every reader.
10. **A clock that steps forward cuts sessions short.** On a simulated clock, a step of an hour closed a session that had been silent for three seconds. Its next record brought a complete revision, with the right bytes.
