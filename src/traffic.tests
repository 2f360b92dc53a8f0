import ./report { Report }
import ./state { State }
import ./wire { Reply }

fn collect(records: [Record]) -> (List<Reply>, List<Report>) {
  var state = State()
  replies = records.map(record => state.receive(record, Moment.epoch()))
  while state.close_due(Moment.epoch() + 1h, 1h, Moment.epoch()) > 0 {}
  (replies, state.reports.all().values())
}

test "without trouble, every session is complete" (gateways: GatewayCount, seed: u64) {
  var network = Network(gateways, 0, seed)
  (replies, reports) = collect(network.next_records(5))
  expect replies.all(reply => reply is :accepted)
  expect reports.size == 5 and reports.all(report => report.usage.is_complete)
}

test "with trouble, there are repeats, overlaps, reused numbers and missing records" {
  var network = Network(4, 10, 1)
  (replies, reports) = collect(network.next_records(200))
  expect replies.has(:duplicate) and replies.has(:overlap)
  expect reports.count(report => report.session.gateway == 1 and report.session.number == 1) > 1

  kinds = reports.flat_map(report => report.usage.gaps.map(gap => gap.kind))
  expect kinds.has(:beginning) and kinds.has(:records) and kinds.has(:handover) and kinds.has(:end)
}
