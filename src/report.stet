// What's published when a session is closed.
import json { Json }
import ./record { SessionId }
import ./stitch { Usage }

// It replaces the session's earlier revisions, and `added_up` and `added_down` are the bytes that
// those didn't have.
pub data Report {
  session: SessionId,
  revision: Int,
  closed_at: Moment,
  added_up: Int,
  added_down: Int,
  usage: Usage,
}

pub Report is Json

// Whether there's nothing to bill. A settlement can bring a session's usage back to 0, and that
// report isn't empty, since it takes back what the earlier ones billed.
pub fn Report.is_empty(self) -> Bool {
  @usage.up == 0 and @usage.down == 0 and @added_up == 0 and @added_down == 0
}
