# Notes

## Open questions
- **Should a guard stand if the answer that replaces its item also shows that the two have other pages?**
  Say that a restricted volume and an open one swap names, and staff answer for the open one first. The second
  answer replaces the restricted one, and no later version takes over its guard on the other. The ticket makes no
  exception, so that guard stands until staff set it aside. In the other order there's none.

## Rules that must always hold
1. A delivery never overwrites or loses our wording, or changes how we've arranged things.
2. A delivery never loosens a restriction, ends a guard, or opens a file that an item was closing. Only staff
   lift a restriction or a guard, and their reason is kept.
3. An item that continues or combines earlier items inherits all of their restrictions, and so do its
   later versions.
4. An outside archive sees only the corrections that we chose to send to it, as we sent them.
5. When a match is doubtful, staff are asked, and no reader sees the item until they've answered.
6. Nobody reads a restricted item or its scan without clearance for every one of its restrictions.
7. What an archive delivered is kept as it came, even after it has been replaced.
8. A description of certain pages goes to each part that has any of those pages and to no other,
   whatever the volume has been renamed to. README.md says when pages can't be followed.
   Rule 10 outranks this one.
9. No renaming or split loses or changes our wording.
10. Words that staff took off a part don't come back by rewording.
11. No reader sees restricted pages through another item without clearance, in whatever order things
    were delivered, matched and restricted, unless staff lifted that with a reason. No run changes that.
12. Where staff have given runs, a name stays on the same leaf whatever that's renumbered to, and no new
    correction gives its old page number.
13. When an item is replaced, no wording is left behind unless staff removed it.
14. Undoing a wrong match just before giving its runs makes no difference to the descriptions.
    Rule 13 outranks this one.
15. A search changes nothing, and reflects every change that was made before it.
16. If nothing changes meanwhile, paging through a search gives each result once, and `total` of them in all.
17. When an upload is accepted, we hold those bytes and can read them back.
18. No reader gets a file that a waiting item has, or a current one with no place.

## Other rules
Matching
- Only staff enter deliveries, since the outcomes would tell an archive what the office holds.
- Restrictions' names are compared exactly. References and volume names are compared as README.md says, also
  when items are listed by the start of one. A plain space or a tab at either end of a name is refused with 400.
- A delivery is saved whole or not at all, and can't use one reference twice. Its entries are matched
  with earlier deliveries' items, and not with each other. An item that it leaves out is untouched.
- A reused reference raises no question if the entry has a sure match, and the reference's old item is
  replaced already or is a sure candidate of another entry. So send a renumbering in one delivery.
  It does raise one if the match is by page range alone, and the old item has as many pages as the entry.
- A former reference isn't enough for a match if another item that the entry names had it before, since
  the archive may be listing it from an earlier renumbering. Staff are asked.
- An item's bytes on other pages raise a question, unless the file is known to be shared: one delivery
  gave it to several entries, or an item that has it, and isn't replaced, has some of those pages.
- Several sure matches are combined only if the entry's pages hold them all, or it names each as a
  former reference. Otherwise staff are asked, as they are when a replaced scan comes back.
- An entry that resembles a waiting item waits too, and the earlier question is answered first.
- An item that's delivered again unchanged isn't replaced by parts of it in the same delivery.
- If an item is still current beside a copy of it, or a volume that it's bound in, staff are asked which
  of the two an entry for its pages continues.
- If the page numbers of two linked items don't overlap, or one has none, `by_pages` replaces all of
  the earlier one. For an extract, answer with `nothing`.
- When staff match items from two archives, `by_pages` compares their volumes and pages as if they were
  one archive's, to say which descriptions go along and what's replaced. If the two number their pages
  differently, answer with runs, or `wholly`. Without runs, those numbers never show that restricted
  pages are elsewhere.
- Undoing a match leaves the later item all that it inherited, for staff to remove or lift. Those
  descriptions go back to the volume name and the pages that they were written with. If those are other
  pages of the same item, its parts that have them gain the description.
- An item's `runs` are listed in the order of its own pages. Runs of two earlier items may share a page.

What's carried across
- A link that was saved before `wholly` was recorded counts as a renaming, if its ranges are equal.
- A match that an older build made between two spellings of one volume's name is a renaming, if its ranges are
  equal. Otherwise, without runs, its pages aren't followed, and the later item's parts may guard each other.
- A description may keep the spelling that it was written with, on an item that spells that volume another way.
- A description with no pages, or with none that are known to be the item's, goes to every part. So an
  item that holds a stray description keeps it, and passes it on, until staff remove it.
- Pages under an item's own volume name are taken to be that volume's, however they came to it.
- If a description comes both by runs and by a match without them, the runs say where it is. The other
  match adds its pages only if the runs have brought fewer than were written.
- Where a later match can't be followed, a description keeps the last pages that runs gave it.
- If a description comes by several links, under names that aren't the item's own, it takes the name
  from the newest of those items that has renamed it.
- A combined item keeps every earlier title. If its parts were in one collection, it takes the place of
  the first one that's linked. A split's parts stand where the whole did, in page order, which for a
  part with runs is that of its lowest old page. Its own parts stand where it did.
- What staff do to an item also applies to its later versions, except lifting a restriction.
- Rewording follows pages too. A part that the old wording was about loses it, and a part that the new
  is about gains that, in place of the old. A stray on any other part keeps its old wording.
- Rewording gives nothing to a part where staff have removed or reworded that description, in any of its
  wordings, nor to items that come only by way of that part. That includes a joined item that lost the
  words when its part did.
- A new match without runs can bring back what staff took off, and later runs leave it if they have its
  pages. It doesn't bring back the descriptions of an item that the same answer gives runs for.
- Removals weren't recorded before January 2027. So if a part lacks wording of that age that's about it,
  staff are taken to have removed it. That's recorded when it's reworded, when runs are given for it, and
  when a match that brings it is undone. Runs can bring such wording back if an older build undid the
  match, or if it's a stray and no match that stands shows that it went to that part.
- A later item also gets the restrictions of the earlier one's other versions, unless they're known to
  be other pages. It doesn't get those of another part of the same split: one from the same delivery,
  that continues nothing else and isn't known to share a page with it.
- Page numbers don't show that two versions are other pages if either came by a `wholly` match, or by
  one that moved it to other numbers in its volume, or if the later item is all of a renamed volume.
- Where either version came by runs, the runs say whether they share a page, and their own numbers don't.
- Runs leave a description that staff have since removed from the earlier item, and one that staff
  reworded on some other item that it came by.
- Any member of staff may lift a restriction, with a reason.
- An archive's restriction stays when a later entry leaves it out. One that staff have lifted comes
  back if a changed entry has it.

Guards
- An item's later versions guard it whatever their pages, unless they've been replaced.
- A standing guard goes on to the guarded item's later versions that may show the replaced item's pages. It's on
  no other item that comes later. One that was set aside before the item was replaced doesn't stand.
- A standing guard doesn't come back if its restriction is lifted and put on again. If an undo or a correction makes
  its item current again, that guards as any other does, and its guards are settled afresh when it's next replaced.
- An item that an older build replaced has no standing guards. Restrict an extract that was opened in that way.
- Undoing a match ends the guards that came only by way of it, even standing ones. Those of shared page numbers
  stay, and so do those in the open question above.
- A replaced item's page numbers still lead to what replaced it, even from an entry that staff have
  called new. They don't from an item that was itself renamed or renumbered to them afterwards.
- A new version of a restricted volume guards a part that staff had opened, since it isn't one of that
  part's earlier versions.
- A part of a renamed volume is guarded only by extracts that have its pages, though it would have
  inherited any restriction that the renamed volume had.
- A guard that staff have set aside is back if either item is delivered again, or if the restriction is
  lifted from its own item and then put on again.
- A shared file is closed by each sharing item's guards too. Setting one aside on an item also does so for
  the versions that it has replaced whole, if they have the same file.
- If a combined item's earlier version guarded another of its sources, it inherits that restriction.
  So does a part that grows into more of an earlier version's pages, even if staff had opened the part.
- The page numbers that an item gains are taken to be those of the volume that the pages next to them came
  from, even if it has been renamed since. If those came by runs, they may be any page of the earlier item.
- A page outside an item's runs guards, and is guarded by, all that has the earlier item's pages by runs.
  That includes the other parts of its split, and its own other parts.
- Where runs give a volume new numbers under the same name, items that share a page number guard each
  other though the runs say that they're other pages. That guard isn't followed back through those runs.
  An item that came with the new numbers or later, and is matched to nothing, may have either numbering.
- If one of an item's matches has runs and another says by its page numbers that they're wrong, both
  are believed, and any of its pages may then guard any other. Undo the wrong one, or give it runs.
- A guard that staff have set aside stays so when the match is corrected.

Readers
- A reader sees only items that have a place in a collection, so a new item is hidden until staff
  have looked at it. Every reader sees every collection's title. Collections can't be deleted.
- The refusal `scan_restricted` may tell a reader that a restricted, waiting or unplaced item shares an open
  item's file. It doesn't say which.
- Taking an item out of its last collection closes its file again.
- A replaced item is hidden from readers, and its successor has a new id.

Search
- An earlier version is closed to a reader who lacks clearance for one of its own restrictions, even if it's
  replaced and staff have lifted that from its later versions. Their search doesn't go back to it, or past it.
- Its guards close it too. Once it's replaced, that's only those whose restriction is on an item from before
  the delivery that replaced it. So no delivery opens a guarded volume's words, and yet restricting one part
  of a split leaves the others to be found by the whole's.
- An earlier version's words lead to every item that continues it, even an extract, and it needs no place.
- `former_references`, and the names of volumes, archives and collections, aren't searched.
- A letter with its accents counts as one character of `q`, however it's typed. A `q` that has only
  characters that are ignored, such as soft hyphens, finds nothing.

Corrections
- To share from a restricted item, staff name each of its restrictions and guards. One that's added after sending
  doesn't recall the list, but staff can withdraw it.
- Sending checks each choice again, and refuses the list if an item has since been replaced or
  restricted further, or the description was reworded or removed.
- Withdrawing a list hides it from the archive for good, but can't recall a copy that it has taken.

Accounts
- An admin sets an account's first password and can reset it, so could sign in as its owner.
- Nothing is ever erased: removed wording stays readable by staff, and accounts are only disabled.
