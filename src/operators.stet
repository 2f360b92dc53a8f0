// Handles an operator's connection.
import server/listener
import server/rules
import server/saved_state
import server/store
import ./line_port
import ./page_text
import ./record { SessionId }
import ./state { database, Preview, Settlement, State, Verdict }

const max_line_size = 128  // A `settle` of the largest numbers takes 75.

// A page of disputes has up to 10,100 claims, which are each held twice and in their saved form.
const memory_per_page = 2 << 20

// While a session is stitched, each record is held as a row and a piece, and may make a portion and
// a gap.
const memory_per_record = 360

type Request = disputes(after: (SessionId, u32)?) | show(SessionId) | settle(Settlement)

pub fn handle_connection(edit connection: listener.Connection) {
  line_port.answer_requests(
    edit connection,
    max_line_size,
    parse_request,
    answer,
    trouble: "can't answer an operator",
  )
}

fn parse_request(words: [Str]) -> Request? {
  match words {
    ["disputes"] => :disputes(none)
    ["disputes", gateway, boot, number, position] =>
      :disputes((try parse_session(gateway, boot, number), try parse_number(position)))
    ["show", gateway, boot, number] => :show(try parse_session(gateway, boot, number))
    ["settle", gateway, boot, number, position, choice, "of", claim_count] => :settle(Settlement {
      session: try parse_session(gateway, boot, number),
      position: try parse_number(position),
      choice: try parse_number(choice),
      claim_count: try parse_number(claim_count),
    })
    else => none
  }
}

fn parse_session(gateway: Str, boot: Str, number: Str) -> SessionId? {
  SessionId {
    gateway: try parse_number(gateway),
    boot: try parse_number(boot),
    number: try parse_number(number),
  }
}

fn parse_number(word: Str) -> u32? { u32.of(try word.parse_digits(10)) }

fn answer(edit connection: listener.Connection, request: Request) {
  match request {
    :disputes(after) => send_disputes(edit connection, after)
    :show(id) => send_preview(edit connection, id)
    :settle(settlement) => settle(edit connection, settlement)
  }

  connection.flush()  // The next request may wait for the disk.
}

fn send_disputes(edit connection: listener.Connection, after: (SessionId, u32)?) {
  connection.reserve_memory(memory_per_page)
  disputes = store.read_state(database.state(), state => state.disputes(after))
  page_text.write_disputes(disputes, text => connection.send(text))
}

fn send_preview(edit connection: listener.Connection, id: SessionId) {
  preview = read_preview(edit connection, id) else return connection.send("error no_such_session\n")
  page_text.write_preview(preview, text => connection.send(text))
}

// Both reads are of one version, so the session can't outgrow the memory that's set aside for it.
fn read_preview(edit connection: listener.Connection, id: SessionId) -> Preview? {
  version = database.state()
  record_count = store.read_state(copy version, state => state.record_count(id))
  connection.reserve_memory(record_count * memory_per_record)
  store.read_state(version, state => state.preview(id))
}

fn settle(edit connection: listener.Connection, settlement: Settlement) {
  // An operator is only sent the verdict of a change that has just succeeded.
  claim before listener.Connection.send(_, bytes) {
    last saved_state.Database<State>.change<Verdict> returned verdict
      and bytes == verdict.line.bytes
  }

  verdict = database.change(rules.no_caller(), (state, _) => state.settle(settlement))
  connection.send(verdict.line)
}
