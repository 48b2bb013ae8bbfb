// Moves the exchange to a new config.
//
// The switch is one change, which is quick however many routes there are, and is the only step that
// can be refused. It leaves an aftermath of long work, which sighup.stet does in batches.
part of exchange

pub type Objection = damping_changed | config_too_large | no_room_to_add

pub Objection is Shown {
  fn text(self) -> LogLine {
    match self {
      :damping_changed => "the damping values can't change without a restart"
      :config_too_large => "the config is too large for the memory"
      :no_room_to_add => "what the server holds wouldn't fit in the common room with a new member"
    }
  }
}

// What's left to do after a switch.
pub data Aftermath {
  restricted: List<Asn>,  // connected members that may no longer announce some block
  invited: List<Asn>,     // connected members that are due a `refresh`
  departing: List<Asn>,   // Their routes may be ones that the new config forbids.
}

// Switches to a new config, or else says why not. It ends the sessions of the members that have
// been removed, and of those in `revoked`, whose tokens are no longer theirs.
pub fn Exchange.switch_to(
  edit self,
  edit tx: Tx,
  roster: Frozen<Roster>,
  room_size: Size,
  revoked: [Asn],
) -> Objection? {
  require @aftermath is none

  // It happens wholly or not at all, and itself touches no route or penalty.
  claim if result is none { identical(@roster, roster) } else { identical(self, old self) }
  claim identical(@announcers, old @announcers)
  claim if result is none {
    identical(@room, (old @room).resized(room_size, roster.members.size))
  }

  // Just the sessions that the new files forbid are ended, and their routes are due to go.
  claim if result is none {
    every asn: Asn {
      is_dismissed_just_if(not roster.members.has(asn) or revoked.has(asn), self, old self, asn)
    }
  }

  // The damping stays, and a member is added only if all that's held fits in the common room.
  claim @roster.damping == (old @roster).damping
  claim every asn: Asn {
    (old @roster).members.has(asn) or not @roster.members.has(asn) or @room.holds_all_in_common()
  }

  // However full the server is, it takes any other config that leaves nearly as much room.
  claim result is none
    or roster.damping != (old @roster).damping
    or roster.members.any((asn, _) => not (old @roster).members.has(asn))
    or room_size == 0
    or room_size < (old @room).size - (old @room).size / 20

  if roster.damping != @roster.damping { return :damping_changed }
  if room_size == 0 { return :config_too_large }
  room = @room.resized(room_size, roster.members.size)
  if room.is_overrun_since(@room) { return :config_too_large }
  if roster.members.any((asn, _) => not @roster.members.has(asn))
      and not room.holds_all_in_common() {
    return :no_room_to_add
  }

  @dismiss_forbidden(edit tx, roster.value, revoked)
  staying = @tables.connected_members()
  @aftermath = Frozen.of(Aftermath {
    restricted: staying.filter(
      asn => @roster.member(asn).may_announce.reaches_beyond(roster.member(asn).may_announce)
    ),
    invited: staying.filter(asn => roster.member(asn).allows_more_than(@roster.member(asn))),
    departing: @departing.keys(),
  })

  serve_by(edit @tables, roster.value)
  @roster = roster
  @room = room
  tx.wake_all(session_news)
  none
}

spec fn is_dismissed_just_if(
  is_forbidden: Bool,
  after: Exchange,
  before: Exchange,
  asn: Asn,
) -> Bool {
  after.tables.has_feed(asn) == (before.tables.has_feed(asn) and not is_forbidden)
    and after.departing.has(asn)
      == (before.departing.has(asn) or (before.tables.has_feed(asn) and is_forbidden))
}

fn Exchange.dismiss_forbidden(edit self, edit tx: Tx, roster: Roster, revoked: [Asn]) {
  claim identical(@announcers, old @announcers) and identical(@roster, old @roster)
  claim every asn: Asn {
    is_dismissed_just_if(not roster.members.has(asn) or revoked.has(asn), self, old self, asn)
  }

  connected = @tables.connected_members()
  for at, asn in connected {
    invariant every each: Asn {
      is_forbidden = not roster.members.has(each) or revoked.has(each)
      is_dismissed_just_if(connected[..at].has(each) and is_forbidden, self, old self, each)
    }

    if roster.members.has(asn) and not revoked.has(asn) { continue }
    @seats.dismiss(asn, if roster.members.has(asn) { :bad_token } else { :removed })
    @leave(edit tx, asn)
  }
}

// Gives each connected member its entry in this roster.
fn serve_by(edit tables: Tables, roster: Roster) {
  claim every block: Block {
    every offer: Offer {
      tables.has_offer(block, offer) == (old tables).has_offer(block, offer)
    }
  }

  claim every asn: Asn {
    tables.has_feed(asn) == (old tables).has_feed(asn)
      and (not tables.has_feed(asn) or tables.member_of(asn) == roster.members.get(asn)?.value)
  }

  connected = tables.connected_members()
  for at, asn in connected {
    invariant every each: Asn {
      tables.has_feed(each) == (old tables).has_feed(each)
        and (not connected[..at].has(each)
          or tables.member_of(each) == roster.members.get(each)?.value)
    }

    tables.set_member(roster.members[asn])
  }
}

// Drops those of a member's routes to these blocks that it may no longer announce.
pub fn Exchange.drop_forbidden(
  edit self,
  edit tx: Tx,
  asn: Asn,
  blocks: [Block],
  now: MonotonicTime,
) {
  claim every block in blocks {
    not @roster.forbids(asn, block) or @entry(asn, block).offer is none
  }

  claim has_lost_only_forbidden_routes(self, old self)

  for at, block in blocks {
    invariant has_lost_only_forbidden_routes(self, old self)
    invariant every each in blocks[..at] {
      not @roster.forbids(asn, each) or @entry(asn, each).offer is none
    }

    if @entry(asn, block).offer is none or not @roster.forbids(asn, block) { continue }
    @withdraw(edit tx, asn, block, now)
    @seats.notify(asn, :dropped(block))
    tx.wake_all(session_news)
  }
}

// Whether the two have the same config and penalties, and the same routes apart from forbidden
// ones.
spec fn has_lost_only_forbidden_routes(after: Exchange, before: Exchange) -> Bool {
  identical(after.roster, before.roster) and every asn: Asn {
    every block: Block {
      after.entry(asn, block).penalty == before.entry(asn, block).penalty
        and (after.entry(asn, block).offer == before.entry(asn, block).offer
          or (after.entry(asn, block).offer is none and before.roster.forbids(asn, block)))
    }
  }
}

pub fn Exchange.take_notices(edit self, asn: Asn) -> List<Notice> { @seats.take_notices(asn) }

// Applies a member's new policy to these blocks, unless its session has ended.
pub fn Exchange.rejudge(edit self, edit tx: Tx, asn: Asn, blocks: [Block]) {
  if not @tables.needs_rescan(asn) { return }
  for block in blocks { @tables.rejudge(asn, block) }
  if @tables.has_stale_blocks(asn) { tx.wake_all(session_news) }
}

// Applies it to the rest.
pub fn Exchange.finish_rescan(edit self, edit tx: Tx, asn: Asn) {
  claim not @tables.needs_rescan(asn)

  if not @tables.needs_rescan(asn) { return }
  @tables.finish_rescan(asn)
  tx.wake_all(session_news)
}

// Sends the invitations to announce again, and lets the next reload begin.
pub fn Exchange.finish_reload(edit self, edit tx: Tx) {
  aftermath = @aftermath.take() else panic("a reload is under way")
  for asn in aftermath.invited { @seats.notify(asn, :refresh) }
  tx.wake_all(session_news)
}
