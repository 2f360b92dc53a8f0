import format
import ./samples { part, session }
import ./stitch { Piece }

data NumberedReport is Json { report: Int, body: format.Flat<Report> }

// A field that's added to a report appears here by itself, so a page can't leave it out unnoticed.
fn plain_text(reports: [(Int, Report)], last: Int) -> Text {
  lines = reports.map(((number, report)) => {
    json.encode(NumberedReport { report: number, body: format.Flat(report) }) + "\n"
  })

  lines.join("") + "end {last}\n"
}

fn chunks_of(reports: [(Int, Report)], last: Int) -> List<Text> {
  var chunks = List<Text>()
  write_reports(reports, last, chunk => chunks.push(chunk))
  chunks
}

test "a page is its reports' plain JSON" (reports: List<(Int, Report)>, last: Int) {
  expect chunks_of(reports, last).join("") == plain_text(reports, last)
}

test "a preview is its plain JSON" (preview: Preview) {
  var text = ""
  write_preview(preview, chunk => text.add(chunk))
  expect text == "{json.encode(preview)}\nend\n"
}

test "a long report comes in chunks, whichever of its lists is being written" {
  pieces = List.filled_by(3_000, i => {
    Piece { position: 2 * i + 2, accepted: part(1, i, :time_limit), rivals: [part(2, i, :dropped)] }
  })

  usage = stitch.stitch(pieces)
  report = Report {
    session,
    revision: 1,
    closed_at: Moment.epoch(),
    added_up: 1,
    added_down: 2,
    usage,
  }

  chunks = chunks_of([(1, report)], 1)
  expect chunks.join("") == plain_text([(1, report)], 1)
  expect chunks.all(chunk => chunk.size < 70_000)
}
