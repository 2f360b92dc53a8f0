// Handles a reader's connection. The collector keeps nothing about a reader, which says in each
// request how far it has got.
import server/listener
import server/store
import ./line_port
import ./page_text
import ./record { SessionId }
import ./report { Report }
import ./state { database, State }

const max_line_size = 64

// A page ends with the first report that takes it to this many portions, gaps and claims.
const items_per_page = 250

// An item takes about 60 bytes. While it's read, it's held twice, and in its saved form too.
// Allowing much more would keep a reader waiting for memory that a small collector never has.
const memory_per_item = 180

// Which reports a reader asks for.
type Selection = all | nonempty

data Request { after: Int, selection: Selection }

pub fn handle_connection(edit connection: listener.Connection) {
  line_port.answer_requests(
    edit connection,
    max_line_size,
    parse_request,
    send_page,
    trouble: "can't read reports",
  )
}

fn parse_request(words: [Str]) -> Request? {
  match words {
    ["collect", after] => Request { after: try after.parse_digits(10), selection: :all }
    ["collect", after, "nonempty"] => Request {
      after: try after.parse_digits(10),
      selection: :nonempty,
    }
    else => none
  }
}

// A page covers the same reports whichever are selected, so a long run of empty ones takes many
// short requests, and never one long one.
fn send_page(edit connection: listener.Connection, request: Request) {
  Request { after, selection } = request

  // The reader got its number from other data, so an empty page would make it skip reports.
  if after > database.state().report_count { return connection.send("error no_such_report\n") }

  // Reports never change, so the page is the same after waiting for memory.
  page = store.read_state(database.state(), state => plan_page(state, after))
  connection.reserve_memory(page.items * memory_per_item)
  reports = store.read_state(database.state(), state => select(reports_on(state, page), selection))
  page_text.write_reports(reports, page.last, text => connection.send(text))
}

data Page { after: Int, last: Int, items: Int }

fn plan_page(state: State, after: Int) -> Page {
  // A page never goes past the last report, and is only empty if the reader has them all.
  claim result.after == after
  claim if state.numbers_reports() and 0 <= after <= state.report_count {
    after <= result.last <= state.report_count
      and (result.last == after) == (after == state.report_count)
  }

  var page = Page { after, last: after, items: 0 }
  for row in state.report_sizes.all().after(after) {
    invariant page.last == after
      or (page.last > after and state.report_sizes.row(page.last) is not none)
    invariant if page.last == after
        and state.numbers_reports()
        and 0 <= after < state.report_count {
      _rest.rows_left().has(state.report_count)
    }

    page.last = row.key()
    page.items += row.value()
    if page.items >= items_per_page { break }
  }

  page
}

fn reports_on(state: State, page: Page) -> List<(Int, Report)> {
  // A page has each report in its range once, in order, just as it was published.
  claim every i in 1..result.size { result[i - 1].0 < result[i].0 }
  claim every (number, report) in result {
    page.after < number <= page.last and identical(state.reports.row(number), some(report))
  }

  claim every number: Int {
    if page.after < number <= page.last and state.reports.row(number) is not none {
      any row in result { row.0 == number }
    }
  }

  state.reports.all().after(page.after).through(page.last).to_list()
}

// This is README.md's rule, written out so that the claims don't take it from the code.
spec fn asks_for(selection: Selection, report: Report) -> Bool {
  selection is :all
    or [report.usage.up, report.usage.down, report.added_up, report.added_down].any(n => n != 0)
}

spec fn added_up(reports: [(Int, Report)], id: SessionId) -> Int {
  reports.sum(row => if row.1.session == id { row.1.added_up } else { 0 })
}

spec fn added_down(reports: [(Int, Report)], id: SessionId) -> Int {
  reports.sum(row => if row.1.session == id { row.1.added_down } else { 0 })
}

fn select(take reports: List<(Int, Report)>, selection: Selection) -> List<(Int, Report)> {
  // A reader gets just the reports that it asked for, unchanged and in their order.
  claim identical(result, reports.filter(row => asks_for(selection, row.1)))

  // No session is billed more or less because of what was left out.
  claim every id: SessionId {
    added_up(result, id) == added_up(reports, id)
      and added_down(result, id) == added_down(reports, id)
  }

  reports.retain(((_, report)) => selection is :all or not report.is_empty())
  reports
}
