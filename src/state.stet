// The stored data, and the rules that every change to it follows.
import json { Json }
import server/attachments
import server/saved_state { Tx }
import server/store
import ./corrections
import ./lineage
import ./local { Local }
import ./pages { Pages }
import ./runs { Run }
import ./words { Name, Prose, Sha256, Title }

pub data Archive { name: Title }

// What an account may see if it isn't staff. A reader is a member of the community, who is cleared
// for some restrictions. The other kind belongs to an outside archive, whose id it holds.
pub type Grant = reader(List<Name>) | archive(Text)

pub data Scan { file: attachments.File, media_type: Text }

// Which account did something, and when.
pub data Stamp { by: Text, at: Moment }
pub Stamp is Json

pub fn Stamp.new(tx: Tx) -> Stamp { Stamp { by: tx.user_id, at: tx.now } }

// ## What archives deliver

// One line of a delivery, in the archive's words.
pub data Entry {
  reference: Name,
  former_references: List<Name> = [],
  title: Title,
  description: Prose? = none,
  scan: Sha256,
  pages: Pages? = none,
  restrictions: List<Name> = [],
}

pub Entry is Json

// A doubtful item is waiting until staff say what it continues. An item is replaced once later
// ones have taken the place of all of it.
pub type Status = waiting | current | replaced
pub Status is Json

// A redelivery never edits an item's entry. It makes another item. `answered` says who ended its
// wait, if it was doubtful.
pub data Item {
  archive: Text,
  delivery: Text,
  entry: Entry,
  status: Status,
  answered: Stamp? = none,
}

pub data ItemIndexes {
  scan: store.Index<Text>,
  waiting: store.Index<Text>,
  reference: store.Index<(Text, Text)>,        // by archive and reference
  pages: store.Index<(Text, Text, Int, Int)>,  // by archive, volume, size class and first page
}

pub ItemIndexes is store.Indexes<Text, Item> {
  fn add_keys(edit self, id: Text, item: Item) {
    if item.status is :waiting { @waiting.add(id) }
    @reference.add((item.archive, words.reference_key(item.entry.reference)))
    @scan.add(item.entry.scan)
    if item.entry.pages is some(range) {
      @pages.add((item.archive, words.reference_key(range.volume), range.size_class(), range.first))
    }
  }
}

// Says that a later item continues an earlier one. `pages` are the later item's, if they line up
// with the earlier one's, and otherwise the link is about all of the earlier item. An extract,
// which leaves the earlier item as it is, has `replaces` false. `wholly` says that staff
// matched them without regard to page numbers, so equal ranges don't make it a renaming. If staff
// gave `runs`, the link is about just those pages, and has no `pages`.
pub data Link {
  pages: Pages?,
  replaces: Bool,
  made: Stamp,
  wholly: Bool = false,
  runs: List<Run> = [],
}

pub fn Link.is_about_all(self) -> Bool { @pages is none and @runs.is_empty() }

pub data LinkIndexes { later: store.Index<Text> }

pub LinkIndexes is store.Indexes<(Text, Text), Link> {
  fn add_keys(edit self, key: (Text, Text), _link: Link) { @later.add(key.1) }
}

// What became of an entry when it arrived.
pub type Outcome = new | unchanged | matched | doubtful
pub data Receipt { reference: Name, item: Text, outcome: Outcome }
pub Receipt is Json

pub data Delivery { archive: Text, label: Title, entered: Stamp, receipts: List<Receipt> }
pub data DeliveryIndexes { archive: store.Index<Text> }

pub DeliveryIndexes is store.Indexes<Text, Delivery> {
  fn add_keys(edit self, _id: Text, delivery: Delivery) { @archive.add(delivery.archive) }
}

// ## What the office adds

pub type DescriptionKind = title | name | note

// One piece of the community's wording. It's never edited: rewording saves another, whose `rewords`
// is this one's id. `corrects` quotes the archive's words, if it puts them right. `pages` are as
// they were written, so ask `Renamings` what they are on an item.
pub data Description {
  kind: DescriptionKind,
  text: Prose,
  corrects: Prose?,
  pages: Pages?,
  rewords: Text?,
  written: Stamp,
  has_losses_kept: Bool = false,  // False if it was written before `State.losses` was kept.
}

pub Description is Json { skip has_losses_kept }
pub Description is store.Row

// How an item lost a description. It's `taken_off` if staff removed it, or reworded it on that very
// item. Otherwise they reworded it on an earlier version, and this has the new wording's id.
pub type Loss = taken_off | reworded_as(Text)

pub data Collection { title: Title, parent: Text?, position: Int }

pub data CollectionIndexes { order: store.Index<(Text, Int)> }

pub CollectionIndexes is store.Indexes<Text, Collection> {
  fn add_keys(edit self, _id: Text, collection: Collection) {
    @order.add((collection.parent else "", collection.position))
  }
}

pub data LocalIndexes { place: store.Index<(Text, Int, Text)> }

pub LocalIndexes is store.Indexes<Text, Local> {
  fn add_keys(edit self, _id: Text, local: Local) {
    for place in local.places {
      // A tiebreak grows with each redelivery, and an index's key has a limit.
      @place.add((place.collection, place.position, place.tiebreak.first_bytes(30_000)))
    }
  }
}

// With a `guard`, it sets aside that item's restriction, and leaves this item's own as they are.
pub data Lift { restriction: Name, reason: Prose, lifted: Stamp, guard: Text? = none }
pub Lift is Json

// Lets a replaced item go on guarding another. If it `is_by_pages`, it does so like any other
// guard, while the two may show the same page. It isn't if the answer that replaced the item also
// left no way to follow those pages.
pub data Standing { is_by_pages: Bool }
pub data StandingIndexes { guard: store.Index<Text> }

pub StandingIndexes is store.Indexes<(Text, Text, Text), Standing> {
  fn add_keys(edit self, key: (Text, Text, Text), _row: Standing) { @guard.add(key.1) }
}

// ## What's sent back

// One description that staff choose to share. `despite` has to name each of the item's
// restrictions.
pub data Choice { item: Text, description: Text, despite: List<Name> = [] }
pub Choice is Json

// All that an archive is told of one choice.
pub data Correction {
  reference: Name,
  kind: DescriptionKind,
  corrects: Prose?,
  text: Prose,
  pages: Pages?,
}

// The office's record of a list. It has a correction for each choice.
pub data CorrectionList {
  archive: Text,
  choices: List<Choice>,
  corrections: List<Correction>,
  prepared: Stamp,
  sent: Stamp? = none,
  withdrawn: Stamp? = none,
}

pub CorrectionList is Json

pub data ListIndexes { archive: store.Index<Text> }

pub ListIndexes is store.Indexes<Text, CorrectionList> {
  fn add_keys(edit self, _id: Text, list: CorrectionList) { @archive.add(list.archive) }
}

// The archive's copy of a list that has been sent. It's the only kind of row that an archive reads.
pub data Letter { sent_at: Moment, corrections: List<Correction> }

// ## The store

pub type State {
  pub archives: store.Table<Text, Archive> = store.Table(),
  pub grants: store.Table<Text, Grant> = store.Table(),  // by account
  pub scans: store.Table<Text, Scan> = store.Table(),    // by SHA-256
  pub deliveries: store.Table<Text, Delivery, store.InMemory, DeliveryIndexes> = store.Table(),
  pub items: store.Table<Text, Item, store.InMemory, ItemIndexes> = store.Table(),
  // By the earlier item's id, and then the later one's.
  pub links: store.Table<(Text, Text), Link, store.InMemory, LinkIndexes> = store.Table(),
  pub collections: store.Table<Text, Collection, store.InMemory, CollectionIndexes> = store.Table(),
  // There's one for each item, under the item's id.
  pub locals: store.Table<Text, Local, store.InMemory, LocalIndexes> = store.Table(),
  pub descriptions: store.Table<Text, Description> = store.Table(),
  // By item, and the id of the description's first wording.
  pub losses: store.Table<(Text, Text), Loss> = store.Table(),
  pub lifts: store.Table<(Text, Text), Lift> = store.Table(),  // by item, and then in order
  // By the guarded item, the replaced one and the restriction.
  pub standing: store.Table<(Text, Text, Text), Standing, store.InMemory, StandingIndexes> =
    store.Table(),
  pub lists: store.Table<Text, CorrectionList, store.InMemory, ListIndexes> = store.Table(),
  pub letters: store.Table<(Text, Text), Letter> = store.Table(),  // by archive and list
  // This goes up with each change to `items` or `links`, which are all that `matching.decide`
  // reads.
  pub readonly lineage_version: Int = 0,
}

pub State is store.Tables

pub fn State.new() -> State { State {} }

pub const database = saved_state.Database<State>.new()

// These take an id that's known to exist.
pub fn State.item(self, id: Str) -> Item { @items.get(id) else panic("no item is ever removed") }
pub fn State.local(self, id: Str) -> Local { @locals.get(id) else panic("each item has a Local") }

pub fn State.status(self, id: Str) -> Status {
  @items.read(id, item => item.status) else panic("no item is ever removed")
}

pub fn State.item_pages(self, id: Str) -> Pages? {
  @items.read(id, item => item.entry.pages) else panic("no item is ever removed")
}

pub fn State.item_scan(self, id: Str) -> Sha256 {
  @items.read(id, item => item.entry.scan) else panic("no item is ever removed")
}

pub fn State.has_place(self, id: Str) -> Bool {
  @locals.read(id, local => not local.places.is_empty()) else panic("each item has a Local")
}

pub fn State.description(self, id: Str) -> Description {
  @descriptions.get(id) else panic("no description is ever removed")
}

// Returns those of an item's descriptions that are in `wanted`.
pub fn State.descriptions_among(self, id: Str, wanted: Set<Text>) -> List<Text> {
  @locals.read(id, local => local.descriptions.filter(each => wanted.has(each)))
    else panic("each item has a Local")
}

pub fn State.edit_local(edit self, id: Str, change: fn(edit Local)) {
  if not @locals.update(id, change) { panic("each item has a Local") }
}

// The roles that accounts have in server/members.
pub const staff_role = 1
pub const admin_role = 2

fn has_same_lineage(before: State, after: State) -> Bool {
  after.items.all_changes(before.items, (_, _, _) => false)
    and after.links.all_changes(before.links, (_, _, _) => false)
}

// This leaves out `grants`, which has a stricter rule.
fn has_same_records(before: State, after: State) -> Bool {
  after.archives.all_changes(before.archives, (_, _, _) => false)
    and after.scans.all_changes(before.scans, (_, _, _) => false)
    and after.deliveries.all_changes(before.deliveries, (_, _, _) => false)
    and has_same_lineage(before, after)
    and after.collections.all_changes(before.collections, (_, _, _) => false)
    and after.locals.all_changes(before.locals, (_, _, _) => false)
    and after.descriptions.all_changes(before.descriptions, (_, _, _) => false)
    and after.losses.all_changes(before.losses, (_, _, _) => false)
    and after.lifts.all_changes(before.lifts, (_, _, _) => false)
    and after.standing.all_changes(before.standing, (_, _, _) => false)
    and after.lists.all_changes(before.lists, (_, _, _) => false)
    and after.letters.all_changes(before.letters, (_, _, _) => false)
}

// Whether a change records that this user lifted this item's own restriction.
fn has_new_lift(before: State, after: State, id: Str, label: Name, user: Str) -> Bool {
  claim result == any key: (Text, Text) {
    key.0 == id
      and before.lifts.row(key) is none
      and after.lifts.row(key) is some(lift)
      and lift.restriction == label
      and lift.guard is none
      and lift.lifted.by == user
  }

  after.lifts.all().under(id).to_list().any(((key, lift)) => {
    not before.lifts.has(key)
      and lift.restriction == label
      and lift.guard is none
      and lift.lifted.by == user
  })
}

// Returns the restrictions that a change's links pass on, by the item that's to inherit them. It
// leaves out an item that has just arrived, which has no later versions.
fn passed_on(before: State, after: State) -> Map<Text, Local> {
  var passed = Map<Text, Local>()
  _ = after.links.all_changes(before.links, ((earlier, later), _, link) => {
    if link is not none
        and before.locals.has(later)
        and before.locals.get(earlier) is some(source) {
      passed.get_or_insert(later, Local {}).restrict(source.restrictions)
    }

    true
  })

  passed
}

// Whether a correction has the chosen description's words, and its item's reference.
pub fn is_as_chosen(state: State, choice: Choice, correction: Correction) -> Bool {
  state.descriptions.get(choice.description) is some(chosen)
    and state.items.read(choice.item, item => item.entry.reference == correction.reference) == true
    and correction.kind == chosen.kind
    and correction.text == chosen.text
    and correction.corrects == chosen.corrects
    and (correction.pages is none) == (chosen.pages is none)
}

// Whether a correction has the page numbers that its description was written with. It may have
// another name for the volume.
pub fn has_written_numbers(state: State, choice: Choice, correction: Correction) -> Bool {
  state.descriptions.get(choice.description) is some(chosen)
    and correction.pages?.first == chosen.pages?.first
    and correction.pages?.last == chosen.pages?.last
}

fn is_renumbered_only_by_runs(state: State, list: CorrectionList) -> Bool {
  list.corrections.size == list.choices.size and every i in 0..list.choices.size {
    has_written_numbers(state, list.choices[i], list.corrections[i])
      or lineage.comes_by_runs(state, list.choices[i].item)
  }
}

fn has_chosen_words(state: State, list: CorrectionList) -> Bool {
  list.corrections.size == list.choices.size and every i in 0..list.choices.size {
    is_as_chosen(state, list.choices[i], list.corrections[i])
  }
}

pub State is saved_state.Stored {
  keeps_members = true
  keeps_files = true

  fn add_to_change(before: State, edit after: State, edit _tx: Tx) {
    if not has_same_lineage(before, after) { after.lineage_version += 1 }
  }

  fn rules(before: State, after: State, edit tx: Tx) {
    // A new table won't compile until it's listed here.
    State {
      archives,
      grants,
      scans,
      deliveries,
      items,
      links,
      collections,
      locals,
      descriptions,
      losses,
      lifts,
      standing,
      lists,
      letters,
      lineage_version: _,
    } = after

    tx.guard_rule(
      "an archive is never removed",
      archives.all_changes(before.archives, (_, _, archive) => archive is not none),
    )

    tx.guard_rule(
      "a collection is never removed",
      collections.all_changes(before.collections, (_, _, collection) => collection is not none),
    )

    tx.guard_rule(
      "only staff change the records",
      tx.role >= staff_role or has_same_records(before, after),
    )

    tx.guard_rule(
      "only an admin decides what an account may see",
      tx.role >= admin_role or grants.all_changes(before.grants, (_, _, _) => false),
    )

    // A scan's file may give way to another copy of the same bytes.
    same_scans = scans.all_changes(before.scans, (sha256, old_scan, new_scan) => {
      was = old_scan else return true
      new_scan is some(now) and now.file.sha256 == sha256 and now.media_type == was.media_type
    })

    as_it_came = same_scans
      and deliveries.all_old_rows(before.deliveries, _ => false)
      and items.all_changes(before.items, (_, old_item, new_item) => {
        was = old_item else return true
        new_item is some(now) and now == Item { ..was, status: now.status, answered: now.answered }
      })

    kept_as_it_came = tx.keeps_rule("what was delivered is kept as it came", as_it_came)
    proved require kept_as_it_came

    wording_is_fixed = descriptions.all_old_rows(before.descriptions, _ => false)
    kept_wording_is_fixed =
      tx.keeps_rule("the community's wording is never overwritten", wording_is_fixed)
    proved require kept_wording_is_fixed

    tx.guard_rule(
      "what staff took off an item is never forgotten",
      losses.all_old_rows(before.losses, loss => loss is not :taken_off),
    )

    is_delivery = deliveries.size() != before.deliveries.size()
    arrives_whole = items.all_changes(before.items, (id, old_item, new_item) => {
      old_item is not none
        or (is_delivery
          and new_item is some(item)
          and locals.get(id) is some(local)
          and item.entry.restrictions.all(label => local.restrictions.has(label)))
    })

    kept_arrives_whole =
      tx.keeps_rule("an item arrives in a delivery, with the archive's restrictions", arrives_whole)
    proved require kept_arrives_whole

    left_alone = not is_delivery
      or (locals.all_old_rows(before.locals, _ => false)
        and links.all_old_rows(before.links, _ => false)
        and lifts.all_changes(before.lifts, (_, _, _) => false)
        and collections.all_changes(before.collections, (_, _, _) => false))
    kept_left_alone =
      tx.keeps_rule("a delivery changes nothing that the office has kept about an item", left_alone)
    proved require kept_left_alone

    lifted_openly = lifts.all_old_rows(before.lifts, _ => false)
      and locals.all_changes(before.locals, (id, old_local, new_local) => {
        was = old_local else return true
        now = new_local else return false
        was.restrictions.all(label => {
          now.restrictions.has(label) or has_new_lift(before, after, id, label, tx.user_id)
        })
      })

    kept_lifted_openly =
      tx.keeps_rule("a restriction ends only by a lift that's kept", lifted_openly)
    proved require kept_lifted_openly

    tx.guard_rule(
      "a replaced item's guard stands until its restriction is lifted",
      standing.all_changes(before.standing, ((_, id, label), _, row) => {
        row is not none
          or items.read(id, item => item.status is :replaced) == false
          or locals.read(id, local => local.restrictions.any(each => each == label)) == false
      }),
    )

    inherits = links.all_changes(before.links, ((earlier, later), _, link) => {
      link is none
        or (before.locals.get(earlier) is some(source)
          and locals.get(later) is some(heir)
          and source.restrictions.all(label => heir.restrictions.has(label)))
    })

    kept_inherits =
      tx.keeps_rule("an item inherits every restriction of those it continues", inherits)
    proved require kept_inherits

    // The check walks each item's later versions once, however many it's matched to. The proof is
    // of each link by itself.
    tx.guard_rule(
      "what a match passes on restricts the item's later versions too",
      passed_on(before, after).all((id, passed) => {
        lineage.restricts_every_version(after, id, passed.restrictions)
      }),
    )

    if not tx.skips_proof {
      proved require lineage.late_links_hand_down(before, after)
    }

    staff_decide = items.all_changes(before.items, (_, old_item, new_item) => {
      old_item?.status != :waiting
        or new_item?.status == :waiting
        or (not is_delivery and new_item is some(now) and now.answered is not none)
    })

    kept_staff_decide =
      tx.keeps_rule("a doubtful item waits until staff have answered", staff_decide)
    proved require kept_staff_decide

    lists_are_fixed = lists.all_changes(before.lists, (_, old_list, new_list) => {
      was = old_list else return true
      new_list is some(now)
        and now == CorrectionList { ..was, sent: now.sent, withdrawn: now.withdrawn }
        and (was.sent is none or now.sent == was.sent)
        and (was.withdrawn is none or now == was)
    })

    only_chosen = letters.all_changes(before.letters, ((archive, id), _, new_letter) => {
      letter = new_letter else return true
      lists.get(id) is some(list)
        and list.sent is not none
        and list.withdrawn is none
        and list.archive == archive
        and list.corrections == letter.corrections
    })

    kept_only_chosen = tx.keeps_rule(
      "an archive gets only a list that was sent to it, as it was prepared",
      lists_are_fixed and only_chosen,
    )
    proved require kept_only_chosen

    as_chosen = lists.all_changes(before.lists, (_, old_list, new_list) => {
      old_list is not none or (new_list is some(list) and has_chosen_words(before, list))
    })

    kept_as_chosen = tx.keeps_rule("a list has just the words that were chosen", as_chosen)
    proved require kept_as_chosen

    tx.guard_rule(
      "only runs give a correction other page numbers",
      lists.all_changes(before.lists, (_, old_list, new_list) => {
        old_list is not none
          or (new_list is some(list) and is_renumbered_only_by_runs(before, list))
      }),
    )

    if not tx.skips_proof {
      proved require corrections.renumbers_only_by_runs(before, after)
    }

    is_recalled = lists.all_changes(before.lists, (id, _, new_list) => {
      list = new_list else return true
      list.withdrawn is none or not letters.has((list.archive, id))
    })

    kept_is_recalled = tx.keeps_rule("a withdrawn list is hidden from its archive", is_recalled)
    proved require kept_is_recalled

    // This is only proved, since checking a long list's restrictions again would be slow.
    if not tx.skips_proof {
      proved require corrections.shares_only_what_it_may(before, after)
    }
  }
}
