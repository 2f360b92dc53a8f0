// Closes the sessions that are due, and publishes their reports. closer.stet chooses the times.
part of state

// A change holds up every gateway, so it stops closing sessions once it has read this many records.
const records_per_sweep = 10_000
const sessions_per_sweep = 2_000

spec fn State.has_waited(self, id: SessionId, as_of: Moment, silence: Duration?) -> Bool {
  @sessions.row(id) is some(progress)
    and silence is some(enough)
    and as_of - progress.heard_at >= enough
}

spec fn State.may_close(self, id: SessionId, as_of: Moment, silence: Duration?) -> Bool {
  progress = @sessions.row(id) else return false
  progress.status is :ready or (progress.status is :waiting and @has_waited(id, as_of, silence))
}

// Closes some of the sessions that are ready, or that had been silent for `silence` by `as_of`.
// With no `silence`, none is abandoned. Returns how many it closed, which is 0 only if none were
// due. `as_of` is by the steady clock and may be a while ago, and `closed_at` is by the machine's.
pub fn State.close_due(edit self, as_of: Moment, silence: Duration?, closed_at: Moment) -> Int {
  // **Reports.** Each one is made of all that's saved for its session, and nothing else.
  claim @report_count == old @report_count + result and identical(@slots, old @slots)
  claim result >= 0 and @reports.sum_change(old @reports, _ => 1) == result
  claim every number: Int {
    if old @report_count < number <= @report_count {
      @reports.row(number) is some(report) and is_usage_of(report.usage, report.session, @slots)
    } else {
      identical(@reports.row(number), (old @reports).row(number))
    }
  }

  // **Waiting.** A session is only reported if it's ready, or has been silent for long enough.
  claim every number: Int {
    if old @report_count < number <= @report_count {
      @reports.row(number) is some(report) and (old self).may_close(report.session, as_of, silence)
    }
  }

  // No session is cut short while a missing record may still be on its way.
  claim if (old self).is_valid() {
    every number: Int {
      if number > old @report_count and @reports.row(number) is some(report) {
        runs_to_its_end(@slots, report.session)
          or (old self).has_waited(report.session, as_of, silence)
      }
    }
  }

  claim every id: SessionId {
    @sessions.row(id) == (old @sessions).row(id)
      or ((old self).may_close(id, as_of, silence) and @sessions.row(id)?.status == :closed)
  }

  claim if (old self).is_valid() { @is_valid() }

  var due = @sessions.all_by(it => it.ready).limit(sessions_per_sweep).keys()
  if silence is some(enough) {
    abandoned = @sessions.all_by(it => it.waiting).through(as_of - enough)
    due = abandoned.limit(sessions_per_sweep).keys() + due
  }

  var records_read = 0
  for done, id in due {
    if records_read >= records_per_sweep { return done }
    records_read += @close(id, as_of, silence, closed_at)
  }

  due.size
}

// A clock that's set back across a restart leaves sessions that were last heard from in the future,
// and they'd stay open until it caught up. This starts some of their waits afresh, and returns how
// many.
pub fn State.restart_future_waits(edit self, now: Moment) -> Int {
  // It closes nothing, and a session that it changes has the whole wait ahead of it.
  claim identical(@slots, old @slots) and identical(@reports, old @reports)
  claim @report_count == old @report_count
  claim every id: SessionId {
    (earlier, later) = ((old @sessions).row(id), @sessions.row(id))
    later == earlier or (later?.status == earlier?.status and later?.heard_at == now)
  }

  claim if (old self).is_valid() { @is_valid() }

  ahead = @sessions.all_by(it => it.waiting).after(now).limit(sessions_per_sweep).keys()
  for id in ahead {
    var progress = @sessions.get(id) else panic("the index has only sessions that exist")
    progress.restart_wait(now)
    @sessions.put(id, progress)
  }

  ahead.size
}

// Publishes a report of a session, and returns its number of records.
fn State.close(
  edit self,
  id: SessionId,
  as_of: Moment,
  silence: Duration?,
  closed_at: Moment,
) -> Int {
  claim @report_count == old @report_count + 1 and identical(@slots, old @slots)
  claim @reports.differs_only_at(old @reports, @report_count)
  claim @reports.row(@report_count) is some(report)
    and report.session == id
    and is_usage_of(report.usage, id, @slots)
  claim (old self).may_close(id, as_of, silence)
  claim @sessions.differs_only_at(old @sessions, id) and @sessions.row(id)?.status == :closed
  claim if (old self).is_valid() { @is_valid() }

  // A proof doesn't know which rows an index on disk has, so that's checked here.
  var progress = @sessions.get(id) else panic("the index has only sessions that exist")
  if not progress.is_due(as_of, silence) { panic("the index gives only sessions that are due") }

  usage = @usage_of(id)
  earlier = progress.latest_report
  progress.close(usage.up, usage.down)

  @report_count += 1
  @report_sizes.insert(@report_count, usage.item_count())
  @reports.insert(@report_count, Report {
    session: id,
    revision: progress.latest_report.revision,
    closed_at,
    added_up: usage.up - earlier.up,
    added_down: usage.down - earlier.down,
    usage,
  })

  @sessions.put(id, progress)
  progress.record_count()
}
