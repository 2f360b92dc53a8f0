// Compares the collector with a plain model that's written from SPEC.md and README.md, and shares
// none of its logic.
import ./record { Node, Part, Reason, Record, SessionId }
import ./state { Report, State }
import ./wire { Reply }

const wait = 3

// There are few values of each, so that records often meet.
type Two = u32 where 1 <= it <= 2
type Four = Int where 1 <= it <= 4
type Closing = interim | handover(Two) | end

type Step =
  | send(boot: Two, position: Four, gateway: Two, gateway_boot: Two, bytes: Four, closing: Closing)
  | resend(Four)
  | tick

type Model {
  kept: List<Record> = [],                  // Every distinct record, in the order that they came.
  unreported: Map<SessionId, Int> = Map(),  // When each open session last had something new.
}

fn Model.counted(self, id: SessionId, position: Int) -> Part? {
  @kept.first_where(it => it.session == id and it.position == position)?.part
}

fn Model.receive(edit self, record: Record, now: Int) -> Reply {
  counted = @counted(record.session, record.position)
  if not @kept.has(record) {
    @kept.push(record)
    @unreported[record.session] = now
  }

  if counted is none { :accepted } else if counted == record.part { :duplicate } else { :overlap }
}

fn Model.parts(self, id: SessionId) -> List<Part> { [1, 2, 3, 4].filter_map(n => @counted(id, n)) }

// Follows the session from its beginning, as a phone would.
fn Model.is_complete(self, id: SessionId) -> Bool {
  var gateway = id.gateway, boot: u32? = id.boot
  for position in 1..=4 {
    part = @counted(id, position) else return false
    if part.from.gateway != gateway or (boot is not none and boot != part.from.boot) {
      return false
    }

    match part.reason {
      :released | :dropped => return @parts(id).size == position
      :time_limit | :volume_limit => boot = part.from.boot
      :handover(to) => {
        gateway = to
        boot = none
      }
    }
  }

  false
}

// Whether it has every position up to an end, and none after that.
fn Model.has_all(self, id: SessionId) -> Bool {
  parts = @parts(id)
  (parts.find_where(part => part.reason is :released) else return false) == parts.size - 1
    and [1, 2, 3, 4].all(n => (@counted(id, n) is not none) == (n <= parts.size))
}

fn Model.check_report(edit self, report: Report, now: Int) {
  id = report.session
  heard_at = @unreported.swap_remove(id) else panic("it was reported with nothing new")
  expect @has_all(id) or now - heard_at >= wait
  expect report.usage.is_complete == @is_complete(id)
  expect report.usage.up == @parts(id).sum(part => part.up)
  expect report.usage.down == @parts(id).sum(part => part.down)

  rivals = @kept.filter(it => it.session == id and @counted(id, it.position) != it.part)
  expect report.usage.overlaps.flat_map(it => it.rivals)
    == rivals.sorted_by(it => it.position).map(it => it.part)
}

fn record_for(step: Step, model: Model) -> Record? {
  match step {
    :tick => none
    :resend(back) => model.kept.get(model.kept.size - back)
    :send(boot, position, gateway, gateway_boot, bytes, closing) => {
      session = SessionId { gateway: 1, boot, number: 7 }
      from = if position == 1 {
        Node { gateway: 1, boot }
      } else {
        Node { gateway, boot: gateway_boot }
      }

      reason: Reason = match closing {
        :interim => :time_limit
        :handover(to) => :handover(to)
        :end => :released
      }

      Record { session, position, part: Part { from, up: bytes, down: 10 * bytes, reason } }
    }
  }
}

test "the collector agrees with the model, and reports every accepted byte once" (
  steps: List<Step>,
) {
  var state = State(), model = Model {}, now = 0
  for step in steps + List.filled(wait, Step.tick) {
    if record_for(step, model) is some(record) {
      expect state.receive(record, Moment.from_seconds(now)) == model.receive(record, now)
      continue
    }

    now += 1
    seen = state.report_count
    _ = state.close_due(Moment.from_seconds(now), Duration.from_seconds(wait))
    for report in state.reports.all().after(seen).values() { model.check_report(report, now) }
    expect model.unreported.all((_, heard_at) => now - heard_at < wait)
  }

  expect model.unreported.is_empty()
  for boot in [u32(1), 2] {
    id = SessionId { gateway: 1, boot, number: 7 }
    reports = state.reports.all().values().filter(report => report.session == id)
    expect reports.sum(report => report.added_up) == model.parts(id).sum(part => part.up)
    expect reports.sum(report => report.added_down) == model.parts(id).sum(part => part.down)
    expect reports.map(report => report.revision) == List.filled_by(reports.size, i => i + 1)
  }
}
