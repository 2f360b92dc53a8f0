# Notes

## Rules that must always hold
Only restoring a backup undoes a rule about what was saved.

1. A session's bytes are the sum of its distinct accepted parts, with exactly one claim counted for each position, and its reports' added bytes sum to its latest usage. Nothing is counted twice, however often it's sent or however many gateways claim it.
2. A session is called complete only if it has a beginning, an end and no gaps, including at handovers.
3. A session number that's reused after a gateway's restart never joins the older session.
4. Every missing portion and every overlapping claim is named in the session's report.
5. A record that was acknowledged is never lost, even in a crash, and it reaches a report. That holds even if its session stays silent and never ends, while pauses or clock steps keep recurring, traffic is heavy or the disk is slow.
6. A session that's still missing records isn't closed until nothing new has come for the whole wait. Neither a pause nor a clock step makes a running collector abandon one whose gateway kept sending within the wait.
7. A report never changes once it's published. A reader that goes on from each `end M` gets every report that it asked for just once, whatever other readers ask for. With `nonempty`, that includes every report that has bytes.
8. Only a settlement changes which claim counts. It never loses, alters, renumbers or invents a claim, and changes no other position or session.
9. A settlement that was answered `ok` survives a crash, and reaches a report unless a later one replaces it first.

## Other rules
### When a session is closed
- A session that has every position up to its end is closed without waiting, even if a handover in it doesn't join up, since no later record could mend that.
- Records after one that ends the session are counted, even if they end it too. They make it incomplete, and it gets the whole wait.
- A closed session that a new rival opens again gets the whole wait, even if it has every position, unless a settlement then finds it whole.
- A changed `--wait` applies to sessions that are already open.
- For a minute (or the wait, if that's shorter) after the collector starts or answers any gateway with `T`, no session is abandoned, so that gateways can reconnect and send what they were holding. So while saves keep failing, only whole sessions are closed. An unfinished session that a settlement opens again waits out that minute too.
- After a pause of a second or more, gateways get as long to catch up as it lasted, but at least a minute, and never more than the wait. Only time when the collector runs counts toward that, and a later pause doesn't renew it. Meanwhile a session is only abandoned if it was due before the pause. A step forward is treated as the shortest pause, since a suspended machine shows as one.
- A slow disk may put off abandoning a session by one more save, since the collector can't tell whether it was paused while it waited for its turn to save.
- If a start finds the clock set back to before a session's latest record, that session's wait starts afresh.
- If the clock is set back while the collector runs, it may have been fast at the start. So sessions from before the start wait that much longer, but not past one wait after the start.

### What's reported and saved
- A restart is recognized only by a new boot number. A gateway that keeps its number is taken not to have restarted.
- A session may be handed back to a gateway that has restarted since it left, with no gap. A gateway may hand over to itself, but a restart between those two records is a gap.
- Only the accepted parts decide whether a session is complete, and whether its report is empty. A rival never fills a gap, and only makes one by using up the session's room.
- If a new rival comes between a settlement and its report, the report counts the chosen claim, but doesn't call it `settled`.
- Each revision is saved whole. Once the disk is full, new records get `T`.
