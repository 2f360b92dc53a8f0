# Notes

## Open questions
- **May a slow disk put off abandoning a session by one more save than it used to?** The ticket asks that with no pause or step, every session close when it did before. But a sweep that has waited its turn behind other saves can't tell whether the collector was paused meanwhile, and rule 13 comes first. So it abandons only what was due when it began to wait. With syncs of two seconds, that closed sessions up to two seconds later in a trial. On a healthy disk it doesn't show.

## Rules that must always hold
1. A session's bytes are the sum of its distinct accepted parts. Nothing is counted twice, however often it's sent or however many gateways claim it.
2. A session is called complete only if it has a beginning, an end and no gaps, including at handovers.
3. A session number that's reused after a gateway's restart never joins the older session.
4. Every missing portion and every overlapping claim is named in the session's report.
5. A record that was acknowledged is never lost, even in a crash, and it reaches a report even if its session never ends.
6. A session that's still missing records isn't closed until nothing new has come for the whole wait.
7. A report never changes once it's published, and a reader that goes on from the last one it saw misses none that it asked for. Only restoring a backup undoes that, or any other rule about what was saved.
8. Only a settlement changes which claim counts. It never loses, alters, renumbers or invents a claim, and changes no other position or session.
9. A settlement that was answered `ok` survives a crash, and reaches a report unless a later one replaces it first.
10. A session's added bytes sum to its latest usage, which counts exactly one claim for each position.
11. A reader of `collect N nonempty` that goes on from each M misses no report that has bytes, and gets none twice.
12. What one reader asks for never changes what another gets.
13. Neither a pause nor a clock step makes a running collector abandon a session whose gateway kept sending within the wait.
14. A session that stays silent is reported, with all of its acknowledged bytes, even if pauses or steps keep recurring, traffic is heavy or the disk is slow.

## Other rules
- The first claim for a position counts until an operator chooses another.
- Parts and rivals share a session's limit of 100,000 records, even if that leaves later parts refused and uncounted.
- A record that arrives after its session was closed is accepted, and the session is reported again as a new revision.
- A restart is recognized only by a new boot number. A gateway that keeps its number is taken not to have restarted.
- Nothing is ever removed, and each revision is saved whole. Once the disk is full, new records get `T`.
- Anyone who can reach a port may use it, and that includes the operators' port.
- 128 MB of memory is advice. The collector starts with less.
- A new part or a new rival starts a session's wait afresh. A repeated or refused record doesn't, and nor does a settlement.
- If a start finds the clock set back to before a session's latest record, that session's wait starts afresh.
- If the clock is set back while the collector runs, it may have been fast at the start. So sessions from before the start wait that much longer, but not past one wait after the start.
- After a pause of a second or more, gateways get as long to catch up as it lasted, but at least a minute, and never more than the wait. Only time when the collector runs counts toward that, and a later pause doesn't renew it. Meanwhile a session is only abandoned if it was due before the pause. A step forward is treated as the shortest pause, since a suspended machine shows as one.
- A changed `--wait` applies to sessions that are already open.
- For a minute (or the wait, if that's shorter) after the collector starts or answers any gateway with `T`, no session is abandoned, so that gateways can reconnect and send what they were holding. So while saves keep failing, only whole sessions are closed. An unfinished session that a settlement opens again waits out that minute too.
- A session that has every position up to its end is closed without waiting, even if a handover in it doesn't join up, since no later record could mend that.
- A closed session that a new rival opens again gets the whole wait, even if it has every position, unless a settlement then finds it whole.
- A session that has a position after its first end waits when it's settled, even if that position ends it too.
- If a new rival comes between a settlement and its report, the report counts the chosen claim, but doesn't call it `settled`.
- A session may be handed back to a gateway that has restarted since it left, with no gap. A gateway may hand over to itself, but a restart between those two records is a gap.
- Records after one that ends the session are counted. They make it incomplete, and it gets the whole wait.
- Only the accepted parts decide whether a session is complete. A rival never fills a gap, and only makes one by using up the session's room.
- A report is empty by its totals alone, so `collect N nonempty` leaves it out even if it has gaps, or rivals that claim bytes.
- `collect N nonempty` gives a report that takes a session's bytes back to 0, since billing would otherwise keep them. It's the only kind with no usage that's given.
