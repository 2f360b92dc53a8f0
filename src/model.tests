// Compares the collector with a plain model that's written from SPEC.md and README.md, and shares
// none of its logic.
import ./record { ByteCount, Node, Part, Position, Reason, Record, SessionId }
import ./samples
import ./report { Report }
import ./state { Dispute, Settlement, State, Verdict }
import ./stitch { Gap, GapKind, Piece, Portion, Usage }
import ./traffic { Network, Percent }
import ./wire { Reply }

const wait = 3s
const clock_lead = 5h  // The machine's clock, which dates reports, isn't the one that times waits.

// ## The model

// All the distinct records of one session, and its settlements, in the order that they came.
type History { records: List<Record> = [], settlements: List<Settlement> = [] }

fn History.claims(self, position: Int) -> List<Part> {
  @records.filter(it => it.position == position).map(it => it.part)
}

fn History.choice(self, position: Int) -> Int {
  @settlements.last_where(it => it.position == position)?.choice else 1
}

fn History.part_at(self, position: Int) -> Part? { @claims(position).get(@choice(position) - 1) }

fn History.counted(self, position: Int) -> Part { @part_at(position) else panic("it has a claim") }

fn History.is_settled(self, position: Int) -> Bool {
  @settlements.any(it => it.position == position and it.claim_count == @claims(position).size)
}

fn History.positions(self) -> List<Position> {
  Set.of(@records.map(it => it.position)).keys().sorted()
}

fn History.ends_at(self, position: Int) -> Bool {
  @counted(position).reason is :released | :dropped
}

// Whether it has every position up to its first end, and none after that.
fn History.has_all(self) -> Bool {
  end = @positions().first_where(n => @ends_at(n)) else return false
  @positions().last() == end and @positions().size == end
}

// README.md's table of gaps, for two positions that have no record between them.
fn History.gap_kind(self, after: Int, before: Int) -> GapKind? {
  (earlier, later) = (@counted(after), @counted(before))
  if before - after > 1 { return :records }
  if @ends_at(after) { return :past_end }
  expected = if earlier.reason is :handover(to) { to } else { earlier.from.gateway }
  if later.from.gateway != expected { return :handover }
  if expected == earlier.from.gateway and later.from != earlier.from { return :restart }
  none
}

fn History.gaps(self) -> List<Gap> {
  positions = @positions()
  (first, last) = (positions[0], positions[positions.size - 1])
  var gaps = List<Gap>()
  if first > 1 {
    gaps.push(Gap { kind: :beginning, after: none, before: first })
  }

  for i in 1..positions.size {
    (after, before) = (positions[i - 1], positions[i])
    if @gap_kind(after, before) is some(kind) { gaps.push(Gap { kind, after, before }) }
  }

  if not @ends_at(last) { gaps.push(Gap { kind: :end, after: last, before: none }) }
  gaps
}

// Whether this position and the next are in one unbroken run from one gateway.
fn History.runs_on(self, position: Int) -> Bool {
  here = @part_at(position) else return false
  here.reason is :time_limit | :volume_limit and @part_at(position + 1)?.from == here.from
}

fn History.portions(self) -> List<Portion> {
  positions = @positions()
  positions.filter(n => not @runs_on(n - 1)).map(first => {
    last = positions.first_where(n => n >= first and not @runs_on(n)) else panic("a run ends")
    parts = positions.filter(n => first <= n <= last).map(n => @counted(n))
    Portion {
      from: @counted(first).from,
      first,
      last,
      up: parts.sum(part => part.up),
      down: parts.sum(part => part.down),
      reason: @counted(last).reason,
    }
  })
}

// Follows the session from its beginning, as a phone would.
fn History.is_complete(self, id: SessionId) -> Bool {
  var gateway = id.gateway, boot: u32? = id.boot
  for position in 1..=@records.size {
    part = @part_at(position) else return false
    if part.from.gateway != gateway or (boot is not none and boot != part.from.boot) {
      return false
    }

    match part.reason {
      :released | :dropped => return @positions().size == position
      :time_limit | :volume_limit => boot = part.from.boot
      :handover(to) => {
        boot = if to == gateway { part.from.boot } else { none }
        gateway = to
      }
    }
  }

  false
}

fn History.usage(self, id: SessionId) -> Usage {
  Usage {
    is_complete: @is_complete(id),
    up: @positions().sum(n => @counted(n).up),
    down: @positions().sum(n => @counted(n).down),
    portions: @portions(),
    gaps: @gaps(),
    overlaps: @positions().filter(n => @claims(n).size > 1).map(position => {
      accepted = @counted(position)
      rivals = @claims(position).filter(part => part != accepted)
      Piece { position, accepted, rivals, is_settled: @is_settled(position) }
    }),
  }
}

type Model {
  histories: Map<SessionId, History> = Map(),
  heard_at: Map<SessionId, Moment> = Map(),    // When each session's last new record came.
  deadlines: Map<SessionId, Moment?> = Map(),  // When each open one's wait is over, if it waits.
  reports: List<Report> = [],
}

fn Model.receive(edit self, record: Record, now: Moment) -> Reply {
  id = record.session
  edit history = @histories.get_or_insert(id, History {})
  claims = history.claims(record.position)
  if not claims.has(record.part) {
    history.records.push(record)

    // A rival doesn't delay a session that's about to be closed whole.
    was_prompt = @deadlines.has(id) and @deadlines[id] is none
    is_prompt = if claims.is_empty() { history.has_all() } else { was_prompt }
    @deadlines[id] = if is_prompt { none } else { now + wait }
    @heard_at[id] = now
  }

  if claims.is_empty() {
    :accepted
  } else if history.counted(record.position) == record.part {
    :duplicate
  } else {
    :overlap
  }
}

fn Model.settle(edit self, settlement: Settlement) -> Verdict {
  Settlement { session, position, choice, claim_count } = settlement
  edit history = @histories.get(session) else return :no_such_session
  claims = history.claims(position)
  if claims.size < 2 { return :no_overlap }
  if claims.size != claim_count { return :changed }
  if choice == 0 or choice > claim_count { return :no_such_claim }

  if history.settlements.filter(it => it.position == position).last() != settlement {
    history.settlements.push(settlement)
    @deadlines[session] = if history.has_all() { none } else { @heard_at[session] + wait }
  }

  :ok
}

fn Model.disputes(self) -> List<Dispute> {
  @histories.keys().sorted().flat_map(session => {
    history = @histories[session]
    history.positions().filter_map(position => {
      claims = history.claims(position)
      if claims.size < 2 or history.is_settled(position) { return none }
      some(Dispute { session, position, counted: history.choice(position), claims })
    })
  })
}

// Returns the new reports, in the order of their sessions.
fn Model.close_due(edit self, now: Moment) -> List<Report> {
  due = @deadlines.keys().filter(id => (@deadlines[id] else now) <= now).sorted()
  @deadlines.retain((id, _) => not due.has(id))
  reports = due.map(id => {
    earlier = @reports.filter(report => report.session == id)
    usage = @histories[id].usage(id)
    Report {
      session: id,
      revision: earlier.size + 1,
      closed_at: now + clock_lead,
      added_up: usage.up - earlier.sum(report => report.added_up),
      added_down: usage.down - earlier.sum(report => report.added_down),
      usage,
    }
  })

  @reports.extend(reports)
  reports
}

// Whether billing is spared a report: it has no usage, and the revision that it replaces had none.
fn Model.spares(self, report: Report) -> Bool {
  @reports
    .filter(it => it.session == report.session and report.revision - it.revision is 0 | 1)
    .all(it => it.usage.up + it.usage.down == 0)
}

// ## Running both

type Trial { state: State = State(), model: Model = Model {}, now: Moment = Moment.epoch() }

fn Trial.send(edit self, record: Record) {
  expect @state.receive(record, @now) == @model.receive(record, @now)
}

fn Trial.settle(edit self, settlement: Settlement) {
  expect @state.settle(settlement) == @model.settle(settlement)
}

// Settles in favor of a record that has been sent.
fn Trial.choose(edit self, record: Record) {
  claims = @model.histories[record.session].claims(record.position)
  index = claims.find(record.part) else panic("it was sent")
  @settle(Settlement {
    session: record.session,
    position: u32(record.position),
    choice: u32(index + 1),
    claim_count: u32(claims.size),
  })
}

fn Trial.tick(edit self) {
  @now += 1s
  seen = @state.report_count
  closed = @state.close_due(@now, wait, @now + clock_lead)
  published = @state.reports.all().after(seen).values()
  expect published.sorted_by(report => report.session) == @model.close_due(@now)
  expect closed == published.size and @state.report_count == @model.reports.size
  expect @state.disputes(none) == @model.disputes().first_items(100)
}

fn Trial.wait_out(edit self) {
  for _ in 0..wait.seconds() { @tick() }
  expect @model.deadlines.is_empty()
  expect @state.reports.all().keys() == List.filled_by(@model.reports.size, i => i + 1)
}

// Each differs from the first in just one field.
table Session   | gateway: u32 | boot: u32 | number: u32 {
  usual         | 1            | 1         | 7
  other_number  | 1            | 1         | 8
  other_boot    | 1            | 2         | 7
  other_gateway | 2            | 1         | 7
}

// There are few values of each, so that records often meet.
type Two = u32 where 1 <= it <= 2
type Four = Int where 1 <= it <= 4
type Place = early(Four) | next | anywhere(Position)
type Closing = time_limit | volume_limit | handover(Two) | released | dropped

data Draw {
  session: Session,
  place: Place,
  gateway: Two,
  boot: Two,
  up: ByteCount,
  down: ByteCount,
  closing: Closing,
}

type Few = u32 where it <= 3

type Step =
  | send(Draw)
  | resend(back: Four)
  | choose(back: Four)
  | settle(session: Session, position: Few, choice: Few, claim_count: Few)
  | tick

fn Session.id(self) -> SessionId {
  SessionId { gateway: @gateway, boot: @boot, number: @number }
}

fn Draw.record(self, sent: [Record]) -> Record {
  session = @session.id()
  position: Position = match @place {
    :early(n) => n
    :anywhere(n) => n
    :next => {
      var free = 1
      while sent.any(it => it.session == session and it.position == free) { free += 1 }
      free
    }
  }

  reason: Reason = match @closing {
    :time_limit => :time_limit
    :volume_limit => :volume_limit
    :handover(to) => :handover(to)
    :released => :released
    :dropped => :dropped
  }

  from = if position == 1 { session.origin() } else { Node { gateway: @gateway, boot: @boot } }
  Record { session, position, part: Part { from, up: @up, down: @down, reason } }
}

test "every reply and every report is the model's, and comes at the same time" (steps: List<Step>) {
  var trial = Trial {}, sent = List<Record>()
  for step in steps {
    record = match step {
      :send(draw) => draw.record(sent)
      :resend(back) => sent.get(sent.size - back) else continue
      :choose(back) => {
        trial.choose(sent.get(sent.size - back) else continue)
        continue
      }
      :settle(session, position, choice, claim_count) => {
        trial.settle(Settlement { session: session.id(), position, choice, claim_count })
        continue
      }
      :tick => {
        trial.tick()
        continue
      }
    }

    trial.send(record)
    sent.push(record)
  }

  trial.wait_out()
}

// Drawn settlements seldom move the end of a session that has every position. Here each of three
// positions has one claim that ends the session and one that doesn't, and either may come first.
test "however three settlements move a session's end, it's reported as the model says" {
  (firsts_that_end, pause) = (each(0..8), each(0, 1, 3))
  records = List.filled_by(6, i => {
    does_end = ((firsts_that_end >> (i / 2)) & 1) != i % 2
    samples.at(i / 2 + 1, samples.part(1, 1 << i, if does_end { :dropped } else { :time_limit }))
  })

  for choices in 0..6 * 6 * 6 {
    var trial = Trial {}
    for record in records { trial.send(record) }
    for chosen in [choices % 6, choices / 6 % 6, choices / 36] {
      for _ in 0..pause { trial.tick() }
      trial.choose(records[chosen])
    }

    for record in records { trial.send(record) }
    trial.wait_out()
  }
}

// Drawn records seldom join up for long, but a simulated network's do.
test "a simulated network's sessions are reported as the model says" (trouble: Percent, seed: u64) {
  var trial = Trial {}, network = Network(3, trouble, seed)
  for batch in network.next_records(6).chunks(3) {
    for record in batch { trial.send(record) }
    trial.tick()
  }

  trial.wait_out()
}

// Drawn records seldom have no bytes. Here one position has a claim with none, and two with some.
test "however a session's bytes come and go, those of its nonempty reports add up to its usage" {
  records = [(0, 0), (5, 0), (0, 7)].map(((up, down)) => {
    samples.at(1, Part { ..samples.part(1, 0, :released), up, down })
  })

  for choices in 0..3.pow(5) {
    var trial = Trial {}
    for round in 0..5 {
      chosen = records[choices / 3.pow(round) % 3]
      trial.send(chosen)
      trial.choose(chosen)
      trial.wait_out()

      reports = trial.state.reports.all().values()
      billed = reports.filter(report => not report.is_empty())
      expect billed == reports.filter(report => not trial.model.spares(report))
      expect billed.sum(report => report.added_up) == chosen.part.up
      expect billed.sum(report => report.added_down) == chosen.part.down
      expect (billed.last()?.usage.up else 0) == chosen.part.up
      expect (billed.last()?.usage.down else 0) == chosen.part.down
    }
  }
}
