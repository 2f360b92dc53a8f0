// Writes the JSON that readers and operators are sent. One session's usage can be 22 MB of it, so
// the text is handed on a chunk at a time, and is never held whole.
import json { Encoder, Json }
import ./report { Report }
import ./state { Dispute, Preview }
import ./stitch { Usage }

const chunk_size = 64 << 10

// Each report is a line, with its number first. The line after them names `last`.
pub fn write_reports<E>(reports: [(Int, Report)], last: Int, send: fn(Str) fails E) {
  var unsent = ""
  for (number, report) in reports {
    write_report(number, report, text => add_to_chunk(edit unsent, text, send))
  }

  send("{unsent}end {last}\n")
}

pub fn write_disputes<E>(disputes: [Dispute], send: fn(Str) fails E) {
  var unsent = ""
  for dispute in disputes { add_to_chunk(edit unsent, "{json.encode(dispute)}\n", send) }
  send("{unsent}end\n")
}

pub fn write_preview<E>(preview: Preview, send: fn(Str) fails E) {
  var unsent = "", out = Encoder()
  out.open_object()
  add_member(edit out, "session", preview.session)
  add_member(edit out, "is_open", preview.is_open)
  add_member(edit out, "revision", preview.revision)
  emit_usage(edit out, preview.usage, text => add_to_chunk(edit unsent, text, send))
  out.close_object()
  send("{unsent}{out.finish()}\nend\n")
}

fn add_to_chunk<E>(edit unsent: Text, text: Str, send: fn(Str) fails E) {
  unsent.add(text)
  if unsent.size >= chunk_size { send(replace(edit unsent, "")) }
}

fn write_report<E>(number: Int, report: Report, emit: fn(Str) fails E) {
  var out = Encoder()
  out.open_object()
  add_member(edit out, "report", number)
  add_member(edit out, "session", report.session)
  add_member(edit out, "revision", report.revision)
  add_member(edit out, "closed_at", report.closed_at)
  add_member(edit out, "added_up", report.added_up)
  add_member(edit out, "added_down", report.added_down)
  emit_usage(edit out, report.usage, emit)
  out.close_object()
  emit("{out.finish()}\n")
}

fn emit_usage<E>(edit out: Encoder, usage: Usage, emit: fn(Str) fails E) {
  out.add_name("usage")
  out.open_object()
  add_member(edit out, "is_complete", usage.is_complete)
  add_member(edit out, "up", usage.up)
  add_member(edit out, "down", usage.down)
  emit_list(edit out, "portions", usage.portions, emit)
  emit_list(edit out, "gaps", usage.gaps, emit)
  emit_list(edit out, "overlaps", usage.overlaps, emit)
  out.close_object()
}

fn add_member<T: Json>(edit out: Encoder, name: Str, value: T) {
  out.add_name(name)
  out.add_value(value, json.encode_to<T>)
}

// Adds a member that's a list, and empties `out` after each item.
fn emit_list<T: Json, E>(edit out: Encoder, name: Str, items: [T], emit: fn(Str) fails E) {
  out.add_name(name)
  out.open_list()
  for item in items {
    out.add_value(item, json.encode_to<T>)
    emit(out.take_written())
  }

  out.close_list()
}
