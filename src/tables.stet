// Every member's table, and the updates that keep its own copy in step.
//
// No table is stored. A member's route to a block is worked out from the block's offers. When those
// change, each feed keeps the offers that its member last heard about, until its session gets round
// to comparing the two. So a member that's up to date costs no memory, and one that's slow costs an
// entry for each block, however often that block changes.
//
// A feed also keeps the policy that those offers were judged by, so a new policy is sent as
// differences in the same way.
//
// A member mustn't be able to infer a route that's withheld from it. So such a route never touches
// its feed, and blocks are listed by address, and not in the order of a table that all members
// share. secrecy.stet proves that this is enough.
part secrecy

import shared_state { Table, Visitor }
import ./choice { best_route, has_one_from_each, is_withheld, withheld_offers_are_ignored }
import ./member { Member }
import ./metered { Metered }
import ./route {
  Asn, Block, Offer, Route, in_address_order, is_in_address_order, one_address_order,
}

// The offers for one block, with at most one from each announcer.
type Offers = Frozen<List<Offer>>

// Tells a member its new route to a block, or that it no longer has one.
pub data Update { block: Block, route: Frozen<Route>? }

// The route to `block` that a member has once it has applied `updates` to an empty table.
spec fn replay(updates: [Update], block: Block) -> Frozen<Route>? {
  last = updates.last() else return none
  if last.block == block { last.route } else { replay(updates[..updates.size - 1], block) }
}

// What a member's last update for a block was worked out from.
type Heard { offers: Offers, member: Frozen<Member> }

// One connected member's updates.
type Feed {
  member: Frozen<Member>,
  // After a change of policy, and until its rescan ends, the member's routes are still those of its
  // former policy, apart from the blocks that have been rejudged.
  former: Frozen<Member>? = none,
  rejudged: Table<Block, ()> = Table(),
  stale: Metered<Block, Heard> = Metered(),  // the blocks that have changed since their last update
  sent: ProofOnly<List<Update>> = proof_only([]),  // every update that its session has taken
}

pub type Tables {
  offers: Metered<Block, Offers> = Metered(),
  feeds: Table<Asn, Feed> = Table(),
  pub readonly rival_count: Int = 0,  // the offers beyond each block's first
  // The blocks that were forgotten while a member was behind on them, until nobody is behind.
  pub readonly forgotten_count: Int = 0,
}
  claim every asn: Asn {
    if @feeds.get(asn) is some(feed) { feed.belongs_to(asn) }
  }
  claim every block: Block { has_one_from_each(offers_in(@offers, block)) }
  // Replaying a member's updates gives its best route among the offers that it last heard about.
  claim every asn: Asn {
    every block: Block {
      if @feeds.get(asn) is some(feed) { feed.is_in_step(block, offers_in(@offers, block)) }
    }
  }

spec fn Feed.belongs_to(self, asn: Asn) -> Bool {
  @member.asn == asn and (@former is not some(former) or former.asn == asn)
}

spec fn Feed.is_in_step(self, block: Block, current: [Offer]) -> Bool {
  replay(@sent, block)
    == if @stale.rows.get(block) is some(heard) {
      best_route(heard.member.value, block, heard.offers.value)
    } else {
      best_route(@judge_of(block).value, block, current)
    }
}

// Whose policy chose the member's route to a block that isn't stale.
fn Feed.judge_of(self, block: Block) -> Frozen<Member> {
  if @former is some(former) and not @rejudged.has(block) { former } else { @member }
}

fn offers_in(offers: Metered<Block, Offers>, block: Block) -> [Offer] {
  if offers.rows.get(block) is some(found) { found.value } else { [] }
}

pub spec fn Tables.has_offer(self, block: Block, offer: Offer) -> Bool {
  offers_in(@offers, block).has(offer)
}

pub spec fn Tables.offers_for(self, block: Block) -> [Offer] { offers_in(@offers, block) }

pub spec fn Tables.member_of(self, asn: Asn) -> Member? {
  if @feeds.get(asn) is some(feed) { feed.member.value } else { none }
}

spec fn Tables.former_of(self, asn: Asn) -> Frozen<Member>? { @feeds.get(asn)?.former }

pub spec fn Tables.is_stale(self, asn: Asn, block: Block) -> Bool {
  @feeds.get(asn) is some(feed) and feed.stale.rows.has(block)
}

// Whether the two have the same members, who have been sent the same updates.
spec fn have_same_feeds(a: Tables, b: Tables) -> Bool {
  every asn: Asn {
    a.member_of(asn) == b.member_of(asn)
      and a.sent_to(asn) == b.sent_to(asn)
      and a.former_of(asn) == b.former_of(asn)
  }
}

pub fn Tables.new() -> Tables { Tables {} }

pub fn Tables.visit_tables(edit self, edit visitor: Visitor) {
  claim every block: Block {
    every offer: Offer {
      @has_offer(block, offer) == (old self).has_offer(block, offer)
    }
  }

  claim have_same_feeds(self, old self)
  claim every asn: Asn {
    every block: Block { @is_stale(asn, block) == (old self).is_stale(asn, block) }
  }

  @offers.visit(edit visitor)
  @feeds.visit_with_rows(edit visitor, Feed.visit_tables)
}

fn Feed.visit_tables(edit self, edit visitor: Visitor) {
  @stale.visit(edit visitor)
  @rejudged.visit(edit visitor)
}

pub fn Tables.has_feed(self, asn: Asn) -> Bool { @feeds.has(asn) }

pub fn Tables.connected_members(self) -> List<Asn> {
  claim every asn: Asn { result.has(asn) == @has_feed(asn) }

  @feeds.keys()
}

// Starts a member's updates from an empty table.
pub fn Tables.open_feed(edit self, member: Frozen<Member>) {
  claim @member_of(member.asn) == member.value and @sent_to(member.asn).is_empty()
  claim identical(@offers, old @offers)

  feed = Feed { member, stale: as_if_empty(@offers, member) }
  @feeds.put(member.asn, feed)
}

// Returns a table with the blocks that a member may hear of, and no offers for any of them.
fn as_if_empty(offers: Metered<Block, Offers>, member: Frozen<Member>) -> Metered<Block, Heard> {
  claim every block: Block {
    if result.rows.get(block) is some(found) { found.offers.value.is_empty() }
  }

  claim every block: Block {
    result.rows.has(block) == is_any_for(offers_in(offers, block), member.asn)
  }

  no_offers = Heard { offers: Frozen.of([]), member }
  blocks = blocks_for(offers, member.asn)
  var emptied = Metered<Block, Heard>()
  for at, block in blocks {
    invariant every each: Block { emptied.rows.has(each) == blocks[..at].has(each) }

    emptied.put(block, no_offers)
  }

  emptied
}

// The blocks that a member may hear of.
fn blocks_for(offers: Metered<Block, Offers>, asn: Asn) -> List<Block> {
  claim every block: Block {
    result.has(block) == is_any_for(offers_in(offers, block), asn)
  }

  offers.rows.keys_where((_, found) => is_any_for(found.value, asn))
}

fn is_any_for(offers: [Offer], asn: Asn) -> Bool {
  offers.any(offer => offer.audience.includes(asn))
}

pub fn Tables.close_feed(edit self, asn: Asn) {
  @feeds.remove(asn)
  @note_backlog_gone()
}

// Has a connected member's later updates follow its new entry. This takes the same time for any
// number of routes, and if the policy has changed it leaves a rescan to be done.
pub fn Tables.set_member(edit self, member: Frozen<Member>) {
  require not @needs_rescan(member.asn)
  claim identical(@offers, old @offers)
  claim every asn: Asn {
    @has_feed(asn) == (old self).has_feed(asn)
      and @member_of(asn)
        == if asn == member.asn { member.value } else { (old self).member_of(asn) }
  }

  edit feed = @feeds.at_to_edit(member.asn)
  if feed.member.policy != member.policy {
    feed.former = feed.member
    feed.rejudged = Table()
  }

  feed.member = member
}

pub fn Tables.needs_rescan(self, asn: Asn) -> Bool {
  @feeds.get(asn) is some(feed) and feed.former is not none
}

// Applies a member's new policy to one block, which becomes stale if that changes its route.
pub fn Tables.rejudge(edit self, asn: Asn, block: Block) {
  require @needs_rescan(asn)
  claim identical(@offers, old @offers)
  claim have_same_feeds(self, old self)
  claim every each_asn: Asn {
    every each: Block {
      @is_stale(each_asn, each)
        == ((old self).is_stale(each_asn, each)
          or (each_asn == asn and each == block and not (old self).is_up_to_date(asn, block)))
    }
  }

  edit feed = @feeds.at_to_edit(asn)
  feed.mark_if_changed(@offers, block)
  feed.rejudged.put(block, ())
}

// Applies it to whichever blocks are left. This is quick if most have been rejudged.
pub fn Tables.finish_rescan(edit self, asn: Asn) {
  claim not @needs_rescan(asn)
  claim identical(@offers, old @offers)
  claim every each: Asn {
    @has_feed(each) == (old self).has_feed(each)
      and @member_of(each) == (old self).member_of(each)
      and @sent_to(each) == (old self).sent_to(each)
  }

  claim every each_asn: Asn {
    every each: Block {
      @is_stale(each_asn, each)
        == ((old self).is_stale(each_asn, each)
          or (each_asn == asn and not (old self).is_up_to_date(asn, each)))
    }
  }

  edit feed = @feeds.at_to_edit(asn)
  feed.mark_all_changed(@offers)
  feed.former = none
  feed.rejudged = Table()
}

// Whether the member's current policy chooses another route than the block's judge does.
spec fn Feed.is_misjudged(self, offers: Metered<Block, Offers>, block: Block) -> Bool {
  best_route(@judge_of(block).value, block, offers_in(offers, block))
    != best_route(@member.value, block, offers_in(offers, block))
}

fn Feed.mark_all_changed(edit self, offers: Metered<Block, Offers>) {
  claim identical(self, Feed { ..old self, stale: @stale })
  claim every each: Block {
    @stale.rows.has(each) == ((old @stale).rows.has(each) or (old self).is_misjudged(offers, each))
  }

  claim every each: Block {
    @is_in_step(each, offers_in(offers, each))
      == (old self).is_in_step(each, offers_in(offers, each))
  }

  blocks = offers.rows.keys_where((block, _) => not @rejudged.has(block))
  prove every each: Block { blocks.has(each) or not @is_misjudged(offers, each) }
  for at, block in blocks {
    invariant identical(self, Feed { ..old self, stale: @stale })
    invariant every each: Block {
      @stale.rows.has(each)
        == ((old @stale).rows.has(each)
          or (blocks[..at].has(each) and (old self).is_misjudged(offers, each)))
    }

    invariant every each: Block {
      @is_in_step(each, offers_in(offers, each))
        == (old self).is_in_step(each, offers_in(offers, each))
    }

    @mark_if_changed(offers, block)
  }
}

fn Feed.mark_if_changed(edit self, offers: Metered<Block, Offers>, block: Block) {
  claim identical(self, Feed { ..old self, stale: @stale })
  claim every each: Block {
    @stale.rows.has(each)
      == ((old @stale).rows.has(each) or (each == block and (old self).is_misjudged(offers, block)))
  }

  claim every each: Block {
    @is_in_step(each, offers_in(offers, each))
      == (old self).is_in_step(each, offers_in(offers, each))
  }

  if @former is none { return }
  current = offers.rows.get(block) else return
  if best_route(@judge_of(block).value, block, current.value)
      != best_route(@member.value, block, current.value) {
    @mark_stale(block, current)
  }
}

fn Feed.mark_stale(edit self, block: Block, offers: Offers) {
  if not @stale.rows.has(block) {
    @stale.put(block, Heard { offers, member: @judge_of(block) })
  }
}

// Replaces an announcer's offer for a block, or with none removes it.
pub fn Tables.set_offer(edit self, announcer: Asn, block: Block, take offer: Offer?) {
  require if offer is some(added) { added.route.announcer() == announcer }

  // Every other offer stays as it was.
  claim every each_block: Block {
    every each: Offer {
      @has_offer(each_block, each)
        == if each_block == block and each.route.path[0] == announcer {
          offer == each
        } else {
          (old self).has_offer(each_block, each)
        }
    }
  }

  // Just the members that may hear of the old offer or the new one are due another look at the
  // block.
  claim have_same_feeds(self, old self)
  claim every asn: Asn {
    every each: Block {
      @is_stale(asn, each)
        == ((old self).is_stale(asn, each)
          or (each == block
            and @has_feed(asn)
            and (is_for(offer, asn) or is_for((old self).offer_from(announcer, block), asn))))
    }
  }

  before: Offers = @offers.rows.get(block) else Frozen.of([])
  replaced = @offer_from(announcer, block)
  @mark_stale(block, before, replaced, offer)

  var after = before.value.filter(other => other.route.announcer() != announcer)
  if offer is some(added) { after.push(added) }
  prove every asn: Asn {
    if @feeds.get(asn) is some(feed) and not feed.stale.rows.has(block) {
      best_route(feed.judge_of(block).value, block, before.value)
        == best_route(feed.judge_of(block).value, block, after)
    }
  } by {
    if @feeds.get(asn) is some(feed) {
      withheld_offers_are_ignored(feed.judge_of(block).value, block, before.value, after)
    }
  }

  @rival_count += max(after.size, 1) - max(before.value.size, 1)
  if after.is_empty() { @offers.remove(block) } else { @offers.put(block, Frozen.of(after)) }
}

pub fn Tables.has_oversized_offers(self, counted_blocks: Int) -> Bool {
  @offers.is_oversized_for(counted_blocks)
}

// Frees the memory of blocks that no longer have an offer.
pub fn Tables.compact_offers(edit self) {
  claim identical(@feeds, old @feeds)
  claim every block: Block { identical(@offers_for(block), (old self).offers_for(block)) }

  @offers.rebuild()
}

fn Tables.offer_from(self, announcer: Asn, block: Block) -> read Offer? {
  offers_in(@offers, block).first_where(offer => offer.route.announcer() == announcer)
}

fn is_for(offer: Offer?, asn: Asn) -> Bool { offer is some(found) and found.audience.includes(asn) }

// Has each feed that may hear of either offer remember the block's offers, unless it remembers
// older ones.
fn Tables.mark_stale(edit self, block: Block, current: Offers, replaced: Offer?, added: Offer?) {
  proved require identical(current.value[..], offers_in(@offers, block))
  claim identical(@offers, old @offers)
  claim have_same_feeds(self, old self)
  claim every asn: Asn {
    every each: Block {
      @is_stale(asn, each)
        == ((old self).is_stale(asn, each)
          or (each == block and @has_feed(asn) and (is_for(replaced, asn) or is_for(added, asn))))
    }
  }

  members = @feeds.keys()
  prove every asn: Asn { members.has(asn) or @feeds.get(asn) is none }
  for at, asn in members {
    invariant every each: Asn { @feeds.has(each) == (old @feeds).has(each) }
    invariant have_same_feeds(self, old self)
    invariant every each: Asn {
      every other: Block {
        @is_stale(each, other)
          == ((old self).is_stale(each, other)
            or (other == block
              and members[..at].has(each)
              and (is_for(replaced, each) or is_for(added, each))))
      }
    }

    invariant every each: Asn {
      if @feeds.get(each) is some(feed) { feed.belongs_to(each) }
    }

    invariant every each: Asn {
      every other: Block {
        if @feeds.get(each) is some(feed) { feed.is_in_step(other, offers_in(@offers, other)) }
      }
    }

    if not is_for(replaced, asn) and not is_for(added, asn) { continue }
    edit feed = @feeds.at_to_edit(asn)
    feed.mark_stale(block, current)

    // Without this step, the proof needs the longer search.
    prove every other: Block { feed.is_in_step(other, offers_in(@offers, other)) }
  }
}

pub fn Tables.has_stale_blocks(self, asn: Asn) -> Bool { not @feeds.at(asn).stale.rows.is_empty() }

pub fn Tables.has_stale_block(self, asn: Asn, block: Block) -> Bool {
  @feeds.at(asn).stale.rows.has(block)
}

// Gives each feed's number of stale blocks, and the number that it already has the memory for.
pub fn Tables.each_backlog(self, visit: fn(Size, Int)) {
  @feeds.each((_, feed) => visit(feed.stale.rows.size(), feed.stale.capacity()))
}

// Call this when a route to the block is gone for good. A feed may still have a row for it.
pub fn Tables.note_forgotten(edit self, block: Block) {
  if @feeds.any((_, feed) => feed.stale.rows.has(block)) { @forgotten_count += 1 }
}

fn Tables.note_backlog_gone(edit self) {
  if not @feeds.any((_, feed) => not feed.stale.rows.is_empty()) { @forgotten_count = 0 }
}

// The blocks for which a member may be due an update.
pub fn Tables.stale_blocks(self, asn: Asn) -> List<Block> {
  // For every other block, the member's updates already add up to its best route.
  claim @needs_rescan(asn) or every block: Block { result.has(block) or @is_up_to_date(asn, block) }
  claim every block: Block { result.has(block) == @is_stale(asn, block) }
  claim is_in_address_order(result)

  feed = @feeds.at(asn)
  blocks = feed.stale.rows.keys()
  prove every block in blocks { feed.stale.rows.get(block) is not none }
  prove every block: Block { blocks.has(block) or feed.stale.rows.get(block) is none }
  in_address_order(blocks)
}

spec fn Tables.is_up_to_date(self, asn: Asn, block: Block) -> Bool {
  @feeds.get(asn) is some(feed)
    and replay(feed.sent, block) == best_route(feed.member.value, block, offers_in(@offers, block))
}

pub spec fn Tables.sent_to(self, asn: Asn) -> [Update] {
  if @feeds.get(asn) is some(feed) { feed.sent } else { [] }
}

// Brings a member up to date on one block. The caller has to send the update, if there is one.
pub fn Tables.take_update(edit self, asn: Asn, block: Block) -> Update? {
  claim @is_up_to_date(asn, block)
  claim @sent_to(asn)
    == (old self).sent_to(asn) + if result is some(update) { [update] } else { [] }

  // Each update is a change.
  claim if result is some(update) {
    update.route != replay((old self).sent_to(asn), update.block)
  }

  // A route doesn't contain the member, and is on offer now with the member among its audience.
  claim if result is some(update) and update.route is some(route) {
    not route.path.has(asn) and any offer in offers_in(@offers, update.block) {
      offer.route == route and not is_withheld(offer, asn)
    }
  }

  edit feed = @feeds.at_to_edit(asn)
  feed.mark_if_changed(@offers, block)
  before = feed.stale.rows.get(block) else return none
  told = best_route(before.member.value, block, before.offers.value)
  route = best_route(feed.member.value, block, offers_in(@offers, block))
  feed.stale.remove(block)

  // Many members may be waiting for their rescans, so this only notes the blocks that it has to.
  if feed.former is some(former)
      and route != best_route(former.value, block, offers_in(@offers, block)) {
    feed.rejudged.put(block, ())
  }

  update = if route == told { none } else { Update { block, route } }
  if update is some(taken) { feed.sent = proof_only(feed.sent + [taken]) }
  if feed.stale.rows.is_empty() { @note_backlog_gone() }
  update
}

// Every block that may be in a member's table.
pub fn Tables.blocks_of(self, asn: Asn) -> List<Block> {
  claim every block: Block { result.has(block) or replay(@sent_to(asn), block) is none }
  claim is_in_address_order(result)

  feed = @feeds.at(asn)
  offered = @offers.rows.keys()
  stale = feed.stale.rows.keys()
  prove every block: Block { offered.has(block) or @offers.rows.get(block) is none }
  prove every block: Block { stale.has(block) or feed.stale.rows.get(block) is none }
  in_address_order(offered + stale.filter(block => not @offers.rows.has(block)))
}

// A member's route to a block, as of its last update. So a table that's listed a few blocks at a
// time stays the same throughout, as long as the member takes no updates.
pub fn Tables.route_of(self, asn: Asn, block: Block) -> Frozen<Route>? {
  claim result == replay(@sent_to(asn), block)

  feed = @feeds.at(asn)
  if feed.stale.rows.get(block) is some(heard) {
    best_route(heard.member.value, block, heard.offers.value)
  } else {
    best_route(feed.judge_of(block).value, block, offers_in(@offers, block))
  }
}

// The member's entry in the config, by which to explain its route to a block that isn't stale.
// That's its current one, unless the route is still one that only its former policy would choose.
//
// `judge_of` alone won't do, since whether a block has been rejudged can depend on a withheld
// route.
pub fn Tables.member_to_explain(self, asn: Asn, block: Block) -> Frozen<Member> {
  claim result.asn == asn
  claim @needs_rescan(asn) or @member_of(asn) == result.value
  claim @is_stale(asn, block)
    or @route_of(asn, block) == best_route(result.value, block, @offers_for(block))

  feed = @feeds.at(asn)
  if feed.former is none { return feed.member }
  judge = feed.judge_of(block)
  offers = offers_in(@offers, block)
  if best_route(judge.value, block, offers) == best_route(feed.member.value, block, offers) {
    feed.member
  } else {
    judge
  }
}
