# Notes

## Open questions
- **Should rivals use up a session's room?** SPEC.md has no limits. Today parts and rivals share the 100,000, so a session of 60,000 records that are each claimed twice has its last 10,000 refused with `Q`, and their bytes are never counted. A separate limit for rivals would count them, and allow larger reports.
- **What should become of a record that arrives after its session was closed?** SPEC.md doesn't say. Refusing it would lose usage whenever a gateway is cut off for longer than the wait, so it's accepted, and the session is reported again as a new revision.
- **Which of two overlapping claims is right?** The collector can't know. It counts the one that came first, and reports the other beside it.
- **How is a restart recognized?** Each record carries a boot number, which a gateway has to change whenever it starts. A gateway that restarts and keeps its boot number can't be told from one that didn't restart.
- **How long should records be kept?** SPEC.md gives no period, and a forgotten record would be counted again if it were resent. So nothing is ever removed, and each revision is saved whole. Once the disk is full, new records get `T`.
- **Who may connect?** SPEC.md has no accounts, so anyone who can reach a port may use it.

## Rules that must always hold
1. A session's bytes are the sum of its distinct accepted parts. Nothing is counted twice, however often it's sent or however many gateways claim it.
2. A session is called complete only if it has a beginning, an end and no gaps, including at handovers.
3. A session number that's reused after a gateway's restart never joins the older session.
4. Every missing portion and every overlapping claim is named in the session's report.
5. A record that was acknowledged is never lost, even in a crash, and it reaches a report even if its session never ends.
6. A session that's still missing records isn't closed until nothing new has come for the whole wait.
7. A report never changes once it's published, and a reader that goes on from the last one it saw misses none.

## Other rules
- A new part or a new rival starts a session's wait afresh. A repeated or refused record doesn't.
- The wait is measured by the machine's clock, so a step forward counts as silence. If the clock is set back to before a session's latest record, that session's wait starts afresh.
- A changed `--wait` applies to sessions that are already open.
- For a minute (or the wait, if that's shorter) after the collector starts or answers any gateway with `T`, no session is abandoned, so that gateways can reconnect and send what they were holding. So while saves keep failing, only whole sessions are closed.
- A session that has every position up to its end is closed without waiting, even if a handover in it doesn't join up, since no later record could mend that.
- A closed session that a new rival opens again gets the whole wait, even if it has every position.
- A session may be handed back to a gateway that has restarted since it left, with no gap. A gateway may hand over to itself, but a restart between those two records is a gap.
- Records after one that ends the session are counted. They make it incomplete, and it gets the whole wait.
- Only the accepted parts decide whether a session is complete. A rival never fills a gap, and only makes one by using up the session's room.
