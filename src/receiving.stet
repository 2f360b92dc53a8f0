// How a gateway's records are saved, and what each is answered.
part of state

spec fn State.has_saved(self, record: Record) -> Bool {
  @slots.row((record.session, record.position)) is some(slot) and slot.holds(record.part)
}

// These are README.md's limits, written out so that the claims don't take them from the code.
spec fn State.lacks_room_for(self, record: Record) -> Bool {
  (@sessions.row(record.session) is some(so_far)
      and so_far.part_count + so_far.rival_count >= 100_000)
    or (@slots.row((record.session, record.position)) is some(slot) and slot.rivals.size >= 100)
}

// Whether each accepted part and rival that was saved in `earlier` is still in its place.
spec fn State.keeps_slots_of(self, earlier: State) -> Bool {
  every place: (SessionId, Position) {
    if earlier.slots.row(place) is some(held) {
      @slots.row(place) is some(slot)
        and slot.accepted == held.accepted
        and slot.counted == held.counted
        and held.rivals.is_prefix_of(slot.rivals)
    }
  }
}

// Returns the reply to each of these records, of which an invalid one is none.
pub fn State.receive_batch(edit self, records: [Record?], now: Moment) -> List<Reply> {
  // Each record has its own reply, which is true of what's saved when the batch ends.
  claim result.size == records.size and every i, reply in result { @bears_out(reply, records[i]) }
  claim @keeps_slots_of(old self)
  claim if (old self).is_valid() { @is_valid() }

  // Only a repeat is called a duplicate, no repeat is accepted, and only what was sent is saved.
  claim every i, reply in result {
    if reply is :accepted | :duplicate and records[i] is some(record) {
      (reply is :duplicate)
        == ((old self).has_saved(record) or any j in 0..i { records[j] == records[i] })
    }
  }

  claim every record: Record {
    if @has_saved(record) { (old self).has_saved(record) or records.has(record) }
  }

  // Each session that it changes is open, and has the whole wait ahead of it.
  claim @has_only_heard_more(old self, now)

  var replies = List<Reply>()
  for done, decoded in records {
    invariant every record: Record {
      if @has_saved(record) {
        (old self).has_saved(record) or any j in 0..done { records[j] == record }
      }
    }

    invariant @keeps_slots_of(old self) and @has_only_heard_more(old self, now)

    replies.push(if decoded is some(record) { @receive(record, now) } else { :invalid })
  }

  replies
}

spec fn State.bears_out(self, reply: Reply, decoded: Record?) -> Bool {
  record = decoded else return reply is :invalid
  is_counted = @slots.row((record.session, record.position))?.accepted == record.part
  match reply {
    :accepted | :duplicate => is_counted
    :overlap => @has_saved(record) and not is_counted
    :over_quota => @lacks_room_for(record) and not @has_saved(record)
    :invalid | :try_later | :not_a_record => false
  }
}

spec fn State.has_only_heard_more(self, earlier: State, now: Moment) -> Bool {
  every id: SessionId {
    @sessions.row(id) == earlier.sessions.row(id)
      or (@sessions.row(id) is some(open) and open.status is not :closed and open.heard_at == now)
  }
}

pub fn State.receive(edit self, record: Record, now: Moment) -> Reply {
  spec place = (record.session, record.position)

  // **Counted once.** A record is accepted only into an empty position, and then it's what counts
  // there. One that's sent again is a duplicate, and no record displaces an accepted part.
  claim if (old @slots).row(place) is some(held) {
    result is not :accepted
      and (result is :duplicate) == (held.accepted == record.part)
      and @slots.row(place)?.accepted == held.accepted
  } else if result is :accepted {
    @slots.row(place)?.accepted == record.part
  } else {
    result is :over_quota and @slots.row(place) is none
  }

  // **Refusals.** Only a new record is refused, and only if its session or its position is full.
  spec is_new = not (old self).has_saved(record)
  claim result is :accepted | :duplicate | :overlap | :over_quota
  claim (result is :over_quota) == (is_new and (old self).lacks_room_for(record))
  claim every other: Record {
    if (old self).lacks_room_for(other) { @lacks_room_for(other) }
  }

  // **Nothing is lost.** Any other record is saved, as the part that counts or as a rival. What was
  // saved before stays saved, and nothing else is added.
  claim every other: Record {
    @has_saved(other)
      == ((old self).has_saved(other) or (other == record and result is not :over_quota))
  }

  // A new part or rival leaves its session open for a report, and starts its wait afresh. A
  // repeated or refused record changes nothing.
  claim if is_new and result is not :over_quota {
    @sessions.row(record.session) is some(open)
      and open.status is not :closed
      and open.heard_at == now
  } else {
    identical(self, old self)
  }

  // **Restarts.** A record touches no session with another opening gateway, boot or number.
  claim every id: SessionId {
    if id.gateway != record.session.gateway
        or id.boot != record.session.boot
        or id.number != record.session.number {
      @sessions.row(id) == (old @sessions).row(id) and every position: Position {
        @slots.row((id, position)) == (old @slots).row((id, position))
      }
    }
  }

  claim @slots.differs_only_at(old @slots, place) and @keeps_slots_of(old self)
  claim if (old self).is_valid() { @is_valid() }

  key = (record.session, record.position)
  var progress = @sessions.get(record.session) else Progress(now)
  var slot = Slot(record.part), reply = Reply.accepted
  if @slots.get(key) is some(held) {
    slot = held
    match slot.offer(record.part) {
      :duplicate => return :duplicate
      :known_rival => return :overlap
      :too_many_rivals => return :over_quota
      :new_rival => reply = :overlap
    }
  }

  if progress.is_full() { return :over_quota }
  if reply is :accepted {
    progress.add_part(record.position, record.part.reason, now)
  } else {
    progress.add_rival(now)
  }

  @slots.put(key, slot)
  @sessions.put(record.session, progress)

  // The session's count has moved just as the number of its saved parts has.
  prove if (old self).is_valid() { @counts_parts() } by {
    spec last = (old @sessions).row(record.session)?.highest_position() else 0
    count_past_the_last(old @slots, record.session, last, progress.highest_position())
    count_after_put(old @slots, @slots, place, record.session, progress.highest_position())
    prove describes(progress, record.session, @slots)
  }

  reply
}
