// Moves the exchange to a new config.
//
// The switch is one change, which is quick however many routes there are, and is the only step that
// can be refused. It leaves an aftermath of long work, which reload.stet does in batches.
part of exchange

pub table Objection | reason: Str {
  damping_changed   | "the damping values can't change without a restart"
  config_too_large  | "the config is too large for the memory"
  no_room_to_add    | "what the server holds wouldn't fit in the common room with a new member"
}

// What's left to do after a switch.
pub data Aftermath {
  departing: List<Asn>,  // Their routes may be ones that the new config forbids.
}

// Switches to a new config, or else says why not. It ends the sessions of the members that have
// been removed, and of those in `revoked`, whose tokens are no longer theirs.
pub fn Exchange.switch_to(
  edit self,
  edit tx: Tx,
  roster: Frozen<Roster>,
  room_size: Int,
  revoked: [Asn],
) -> Objection? {
  require @aftermath is none

  // It happens wholly or not at all, and itself touches no route or penalty.
  claim if result is none { identical(@roster, roster) } else { identical(self, old self) }
  claim identical(@announcers, old @announcers)

  // Just the sessions that the new files forbid are ended, and their routes are due to go.
  claim if result is none {
    every asn: Asn {
      was_connected = (old @tables).has_feed(asn)
      @tables.has_feed(asn) == (was_connected and roster.members.has(asn) and not revoked.has(asn))
        and @departing.has(asn)
          == ((old @departing).has(asn) or (was_connected and not @tables.has_feed(asn)))
    }
  }

  // The damping stays, and a member is added only if all that's held fits in the common room.
  claim @roster.damping == (old @roster).damping
  claim every asn: Asn {
    (old @roster).members.has(asn) or not @roster.members.has(asn) or @room.holds_all_in_common()
  }

  if roster.damping != @roster.damping { return :damping_changed }
  if room_size <= 0 { return :config_too_large }
  room = @room.resized(Size(room_size), roster.members.size)
  if room.is_overrun_since(@room) { return :config_too_large }
  if roster.members.any((asn, _) => not @roster.members.has(asn))
      and not room.holds_all_in_common() {
    return :no_room_to_add
  }

  for asn in @tables.connected_members() {
    if roster.members.has(asn) and not revoked.has(asn) { continue }
    @seats.dismiss(asn, if roster.members.has(asn) { :bad_token } else { :removed })
    @leave(edit tx, asn)
  }

  for asn in @tables.connected_members() { @tables.set_member(roster.members[asn]) }

  @aftermath = Frozen.of(Aftermath { departing: @departing.keys() })
  @roster = roster
  @room = room
  tx.wake_all(offers_changed)
  none
}

// Makes a member due the differences that its new policy makes, if it has one and is still here.
pub fn Exchange.rescan(edit self, edit tx: Tx, asn: Asn) {
  if not @tables.needs_rescan(asn) { return }
  @tables.rescan(asn)
  tx.wake_all(offers_changed)
}

pub fn Exchange.skip_unchanged(edit self, asn: Asn, blocks: [Block]) {
  if not @tables.has_feed(asn) { return }
  for block in blocks { @tables.skip_if_unchanged(asn, block) }
}

pub fn Exchange.finish_reload(edit self) { @aftermath = none }
