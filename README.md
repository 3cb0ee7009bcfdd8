# Returned Records, Community Names

An HTTP store for the records that outside archives return to a First Nation's records office. Staff
give items the community's own names, arrangement and restrictions. When an archive later renumbers,
splits, combines or rescans its items, the service matches the new ones to the old, carries that work
across, and asks staff where it's in doubt. Staff choose which corrections go back to the archive.

NOTES.md has the open questions, the rules that must always hold, and the finer points.

## Running it

    stet build
    ADMIN_NAME=admin ADMIN_PASSWORD='a long password' tmp/main

It listens on `HOST` and `PORT` (127.0.0.1:8080), and keeps everything in the folder `DATA` (data/).
The two admin settings make the first account. Put it behind a proxy with TLS, and back the data up.

In another shell, this takes in a volume, corrects a name, and then receives part of the volume again
under a new reference, with a better scan:

```sh
url=http://127.0.0.1:${PORT:-8080}
field() { python3 -c "import json, sys; print(json.load(sys.stdin)$1)"; }
token=$(curl -s $url/login --json '{"name": "admin", "password": "a long password"}' | field '["token"]')
api() { path=$1; shift; curl -s "$url$path" -H "Authorization: Bearer $token" "$@"; }
upload() { api /scans -H 'Content-Type: text/plain' --data-binary "$1" | field '["sha256"]'; }

archive=$(api /archives --json '{"name": "Mission archive"}' | field '["id"]')
volume=$(api /archives/$archive/deliveries --json '{"label": "2026", "entries": [{
  "reference": "RG10/7", "title": "Baptisms", "scan": "'$(upload 'a poor scan')'",
  "pages": {"volume": "Vol 7", "first": 1, "last": 100}}]}' | field '["entries"][0]["item"]')
name=$(api /items/$volume/descriptions --json '{"kind": "name", "text": "Siyam",
  "corrects": "Simon", "pages": {"first": 42, "last": 42}}' | field '["id"]')
api /items/$volume/restrictions --json '{"restriction": "family"}' > /dev/null

part=$(api /archives/$archive/deliveries --json '{"label": "2027", "entries": [{
  "reference": "B-1", "title": "Baptisms, part 1", "scan": "'$(upload 'a better scan')'",
  "pages": {"volume": "Vol 7", "first": 1, "last": 50}}]}' | field '["entries"][0]["item"]')
api /items/$part | field '["restrictions"]'   # ['family']

list=$(api /archives/$archive/lists --json '{"choices": [
  {"item": "'$part'", "description": "'$name'", "despite": ["family"]}]}' | field '["id"]')
api /lists/$list/send -X POST > /dev/null
api /lists/$list/csv                          # B-1,Vol 7,42,42,name,Simon,Siyam
```

## How entries are matched

A delivery lists up to 1,000 entries. Each has a `reference`, a `title` and its `scan`'s SHA-256, and
may have `former_references`, a `description`, `pages` and the archive's own `restrictions`. Its
outcome is one of these:

| Outcome | When | What happens |
|-|-|-|
| `unchanged` | It's exactly what a held item came as | Nothing |
| `new` | It resembles nothing | It becomes an item |
| `matched` | It's renumbered (the same bytes, or a former reference), rescanned (the same reference and pages), or split or combined (one page range holds the other) | It becomes an item that inherits the earlier ones' descriptions, places and restrictions |
| `doubtful` | Only its reference or only its pages agree, the ranges partly overlap, the evidence conflicts, or the bytes are another archive's | It waits in `GET /questions` |

An entry that would inherit a place is also `doubtful` if it has a page number that none of the earlier
items has, or if one of those has no place. So a delivery opens no pages that nobody has looked at.

An earlier item is `replaced` once later ones cover all of it. It's kept, and its `continued_by` leads
to them.

**If half of a file with no pages comes alone, and names that file as a former reference, it replaces all of it.**
Readers then no longer see the other half. So enter all of the parts in one delivery. Otherwise undo that match, and
make it again with `replacing` as `nothing`. The file then stays current until another part replaces it, so do the
same for each part but the last.

Page numbers are trusted when nothing contradicts them. **If an archive gives a volume new page numbers,
new scans and new references all at once, an entry can be matched to whatever had its pages before.** So
can one whose pages move within a file that several items share. Check the matches of such a delivery,
and correct them with runs.

### Names that count as the same

Two references, or two volume names, are the same if they differ only in capitals, in how an accent is typed, in
the kind or number of spaces between words, or in spaces at their ends. So `CÔTE  7` is `Côte 7`, but `Cote 7`
and `Côte7` aren't. ß counts as ss. Each name is kept and shown as it came. Items that were already held under
two such names guard each other, and their matches stay as they are.

**It doesn't work for these letters.** Pages that come with the other form are `new`, so match them by hand.
- The dotless ı isn't the same as I, nor İ as i. So `Tłı̨chǫ` and `TŁĮCHǪ` are two names.
- A letter with a stroke, such as ł or ŧ, isn't the same as a plain letter with a combining stroke.
- Marks that only look alike differ, such as the line under ḵ (U+0331) and a combining underline (U+0332).
- So do the apostrophes ', ’ and ʼ and a comma above a letter, the glottal stop ʔ and the capital Ɂ (whose small
  letter is ɂ), and look-alikes from two alphabets, such as the Greek χ and the Latin Ꭓ.
- A zero-width space or a soft hyphen counts as a letter, and not as a space.

### Renamed volumes

When an item continues one with the same first and last page under another volume name, each page is
the same page, unless staff made the match with `wholly`. Descriptions follow their pages through any
number of renamings. An item, its catalog record and a newly drafted correction give those pages under
that item's volume name. `GET /descriptions/:id` gives them as they were written, and a list that's
already drafted doesn't change.

**Where the volume name and the page range both differ, the service doesn't guess.** Without runs,
every description goes along with its old pages and their old volume name, and then to every part of a
later split. The same goes for a renamed volume that's matched with `wholly`. So before lifting a
restriction from such an item, give it runs, or remove the descriptions that aren't about it.

### Runs

Where an archive has numbered pages afresh, an answer can say which old pages the item holds, in up to
100 `runs`. This one says that pages 101 to 200 of V are the item's pages from 1 on:

    {"earlier": ["V"], "runs": [{"earlier": "V", "first": 101, "last": 200, "at": 1}]}

Runs outrank the two items' own page numbers, even across archives. An earlier item with no runs is
matched by its page numbers. `GET /items/:id` shows the `runs` that lead to an item, and undoing a match
removes them. An answer is refused with 400 `bad_pages` if a run's item isn't in `earlier`, a run falls
outside either item's pages, two runs of one earlier item share a page, or `replacing` is `wholly`.

- A description of the earlier item's pages goes along only if a run has any of them. The item, its
  catalog record and new corrections give just those, under the item's own volume name and numbers. One
  that arrives in pieces is one range, from its lowest page to its highest. Later versions take it from
  there.
- A later split without runs doesn't trim a description's pages. A note on pages 100 to 107 says so on
  a part that ends at page 102.
- Runs count towards replacing the earlier item, unless `replacing` is `nothing`. Parts stand where the
  whole did, in the order of their lowest old page.
- The item inherits all of the earlier item's own restrictions. Those of extracts, and guards, follow
  the pages. **A page outside all of an item's runs may be any page of those earlier items.**

**Every answer that gives runs for an earlier item settles that item's descriptions,** whether the match
stands, is new or was undone. On the item and its later versions, they end up as if those runs had been
given at first. One that no run has comes off, in any of its wordings, unless another match brings it.
What staff took off stays off, and what they wrote stays. So repeating an answer takes that item's strays
off. Descriptions that came by an undone match, and that the newly named items don't have, are for staff
to remove. A list that's already drafted keeps its words and pages.

**To correct a match, name the earlier item again, with runs.** Restrictions are inherited afresh, even
lifted ones, and none is taken away. Places stay as they are. Undoing the match first gives the same
descriptions.

### Guards

An item is *guarded* by the own restrictions of each other item that may show any of its pages and
isn't replaced, even a waiting one. A replaced one may go on guarding it, as below. Its earlier versions are left out, since it inherits from those. A
guard counts as a restriction does, in the catalog, for scans and for `despite`. It doesn't spread: an
extract of pages 40 to 45 guards its volume, but not an extract of pages 100 to 110. Staff see each
guard's `item` and `restriction` in the `guarded_by` of `GET /items/:id`, and readers never do.

Lifting the restriction from its own item ends the guard. To open just the guarded item, make the lift
on that, with `guard` as the other item's id. That's refused with 409 if there's no such guard, or if the
other item is one of its later versions.

When a delivery or an answer replaces an item, each of its guards *stands*, unless a later version takes it over at
that moment, by guarding the same item with the same restriction. So if staff have opened the part of a volume that
has an extract's pages, the replaced volume goes on guarding the extract. That ends when they lift the restriction
from the volume itself, or set the guard aside.

Pages are followed by their numbers within one archive's volume, and through renamings and runs, so that no
delivery ends a guard.

**Where pages can't be followed, the item stays closed.** That's across a match without runs that's made
`wholly`, is between two archives, or whose page numbers are missing or don't line up. The later item and
all of its parts are then taken to show any page of the earlier one.

Two such items from one source don't guard each other if their own page numbers show that they're
apart. Nor do the parts of one split, which came in one delivery and were matched in the same way. **If
such parts have no page numbers in common and yet show the same page, restrict both.** An item that has no
page numbers, and has never been matched, isn't known to share a page with any other.

### Shared files

Several items can have one file, which shows them all. So a reader who may see an item still gets 403
`scan_restricted` for its scan while any item with that file:
- is waiting, whatever they're cleared for.
- has no place. One that's replaced stops closing the file once it, or all that replaced it, has a place. If
  those have been replaced in turn, the same goes for them.
- has a restriction or a guard that they aren't cleared for. A replaced item's own restrictions count until staff
  lift them from that very item, unless all the items that replaced it have that same file. So opening a redacted
  rescan doesn't open the original.

Catalog records and staff's downloads don't depend on this.

## Searching

`GET /search?q=siyam` lists the catalog record of each item that has all of `q` within one of its texts,
in the order of delivery. `total` counts the results on all pages. Without the spaces at its ends, `q` has
to have 2 to 200 characters, and none is a wildcard.

The texts are the `text` and `corrects` of the descriptions that the item has now, and the archive's
`reference`, `title` and `description` for it and for each of its earlier versions. Replaced items aren't
listed. Staff find any other item, and a reader finds and counts only those that `GET /catalog/:id` shows
them. **A reader's search doesn't go back through a restricted earlier version** without clearance, even if
staff have opened the later item. NOTES.md says when guards close one.

Capitals are ignored in every alphabet, and accents in Latin, Greek and Cyrillic, however they're typed.
That includes underlines, hooks and strokes, so `sencoten` finds SENĆOŦEN, and `tlicho` finds Tłı̨chǫ. Some
other letters count as a plain one too, such as ə as e, ɔ as o, ŋ as n and ɣ as g, and ʼ counts as '.

**It doesn't work for these letters,** which have to be typed as they were written:
- ɬ, ɫ, ƛ, ꝁ, χ and the raised ʷ, which aren't found by l, k, x or w.
- The glottal stops ʔ, ɂ and ꞌ, which aren't found by 7, by an apostrophe or by each other.
- Syllabics, where a dot makes another letter, as in ᐊ and ᐋ. Nor are they found by Latin spellings.
- The Cyrillic й, the vowel signs of scripts such as Hindi's, and letters with a rare mark such as U+1DC4.

## Routes

Bodies are JSON, and `?` marks what may be left out. Send the login's token as a bearer token. A list
returns `results` and `next`, and takes `from` and `limit`. A write may have an `idempotency-key`.

**To mend a damaged or missing scan, upload it again.** Each upload takes the place of the stored copy, so it
ignores that key. It gets 201 the first time and 200 after that, and the scan keeps its first media type.

| Who | Route | Body or purpose |
|-|-|-|
| Anyone | `POST /login`, `GET /healthz` | `name`, `password` |
| Any account | `POST /logout`, `PUT /me/password` | `old_password`, `password` |
| Admin | `POST`, `GET /accounts` | `name`, `password`, `kind` (`staff`, `reader` or `archive`), `archive?` |
| | `PUT /accounts/:id/clearances`, `/disabled`, `/password` | The one field of that name |
| Staff | `POST`, `GET /archives` | `name` |
| | `POST /scans`, `GET /scans/:sha256` | The file's bytes, up to 4 GiB |
| | `POST`, `GET /archives/:id/deliveries`, `GET /deliveries/:id` | `label`, `entries`, in up to 16 MiB |
| | `GET /items/:id`, `GET /archives/:id/items?reference=` | Finds items by the start of a reference |
| | `GET /questions` | Doubtful items, with their candidates and the evidence |
| | `POST /items/:id/continues` | Answers a question, or adds or corrects a match: `earlier` (ids, or `[]` for new), `replacing?` (`by_pages`, `wholly` or `nothing`), `runs?` |
| | `DELETE /items/:id/continues/:earlier` | Undoes a match |
| | `POST /items/:id/descriptions`, `PUT`, `DELETE` that `/:description` | `kind` (`title`, `name` or `note`), `text`, `corrects?`, `pages?` |
| | `GET /descriptions/:id` | Also finds earlier wording |
| | `POST /items/:id/restrictions`, `POST /items/:id/lifts` | `restriction`, and for a lift a `reason` and `guard?` |
| | `POST /collections`, `PUT /collections/:id` | `title`, `parent?`, `position?` |
| | `PUT`, `DELETE /items/:id/places/:collection` | `position` |
| | `POST`, `GET /archives/:id/lists`, `GET /lists/:id` | Drafts a list of up to 1,000 `choices`: `item`, `description`, `despite?` |
| | `POST /lists/:id/send`, `/withdraw`, `GET /lists/:id/csv` | |
| Readers, staff | `GET /collections?parent=`, `GET /collections/:id/items` | Browses the arrangement |
| | `GET /catalog/:id`, `GET /catalog/:id/scan` | |
| | `GET /search?q=` | Finds items by a name or an old reference |
| Archives | `GET /corrections`, `/corrections/:id`, `/corrections/:id/csv` | The lists that were sent to the caller's archive |

## What's proved

The proofs trust the library's store. They say nothing of a request that panics, which saves nothing.

Two jobs that many of these rules rest on are only tested:
- **Finding the other items that show an item's pages, and applying their guards** in the catalog, in searches
  and in `despite`. What's proved in full is the item's *direct* restrictions: its own, and those of its later
  versions that haven't been replaced.
- **Getting our wording onto the right later items, and keeping it there.** The proofs cover single steps of that.

### Of every route

All but the last of these are checked again before each change is saved.
- No saved wording is ever overwritten or deleted. Rewording saves a new text beside the old.
- No scan, entry or record of a delivery is altered or removed, except that a scan's file may give way to an
  upload with the same SHA-256.
- A delivery changes no collection, no earlier match, and no existing item's descriptions, places or
  own restrictions. It records no lift. It can still replace an item. That it ends no guard is only tested.
- An item arrives only in a delivery, and with all of the archive's restrictions.
- When an item is matched to earlier ones, or a match is corrected, it gets all of their own
  restrictions, and so does each of its later versions. That it also gets their extracts' is only tested.
- An item loses one of its own restrictions only when a lift of that restriction from that item is recorded,
  in the caller's name. Setting a guard aside doesn't count. No lift is altered or removed.
- A doubtful item stops waiting only when an answer is recorded, and never in a delivery.
- A list has one correction for each choice, with that description's words and kind, and that item's
  reference. Its page numbers are those that were written, unless runs lead to the item or to an earlier
  version. The numbers after runs, and the volume name, are only tested.
- Once a list is drafted, its archive, choices and corrections never change. Sending or withdrawing it
  is never undone.
- An archive gets a copy of a list only if that list was sent to it. The copy has exactly the corrections
  that were drafted, and withdrawing the list removes it.
- When a list is drafted, and again when it's sent, each choice is a description on one of that
  archive's current items, and its `despite` names all of the item's direct restrictions.

### Of the functions that decide

That the routes call these functions, pass them the real caller and act on their answers is only tested.

What readers see:
- A reader is shown an item exactly when it's current, it has a place, and they're cleared for its direct
  restrictions and for each guard that was found. Its record shows no wording of ours but the item's own.
- Asking for a hidden item, or for its scan, is refused just as it is for one that doesn't exist.
- A reader gets a scan exactly when they may see the item, and no item closes its file as Shared files says. Of
  guards, that covers those that were found. On a replaced item, one doesn't count if staff have set it aside on
  a later version with the same file.
- If a restricted item has been replaced by one with another file, no reader gets the old file without clearance.
- No reader gets a file that a waiting item has, or a current one with no place.
- A search finds no replaced item. For a reader it finds only placed, current items whose direct restrictions
  they're cleared for. That it finds all it should, and doesn't go back through a restricted earlier version,
  is only tested.

Restrictions and guards:
- A restriction that staff add reaches each of the item's later versions.
- Once another item is found to share a page with a current one, each of its own restrictions is a guard, unless
  it's an earlier version, staff have set that guard aside, or it's replaced and that guard wasn't left standing.
  Which guards are left standing, and that one can come back after being set aside, is only tested.
- Nothing but its direct restrictions and those guards hides a placed, current item. The proof assumes that an
  earlier version has a lower id.

What archives see:
- What an archive is told depends on none of the office's items, wording, restrictions or drafts, but only on
  the accounts and the lists that were sent. It can neither read nor list those of another archive.
- A description on one of the archive's current items can be chosen for a list exactly when `despite` names the
  item's direct restrictions and each guard that was found.

Matching:
- When an entry is compared with an earlier item, the same bytes always count as evidence. So do overlapping pages
  or the same reference, within one archive. The same reference alone is never enough for a sure match.
- If a candidate is less than sure, the entry is doubtful, and waits with no links. Some candidates are
  explained away before that, even ones with the same bytes, and which ones is only tested.

Single steps in carrying wording across:
- An item that inherits keeps its own places, and joins each collection that's passed on. In a delivery, it also
  gets each description that's passed on. When staff make the match, its descriptions are only tested.
- If an item with page numbers is replaced, each of its descriptions qualifies to go to at least one later item.
- A run fits exactly when both items have all of its pages. A saved run carries just the pages that it has, in
  order, from its `at` on. That it's saved with the numbers that staff gave is only tested.
- Across one renaming, a description of the item's pages keeps its page numbers and takes the new
  volume name. It then qualifies for just the parts that have any of those pages.
- A match without runs leaves a description's pages under their old volume name if it's made with `wholly`, or if
  they aren't known to be the earlier item's.

## What's only checked at run time

A change that would break one of these isn't saved.
- Only staff change the records, and only an admin changes what an account may see.
- No archive or collection is removed.
- The record of a standing guard is kept until its restriction is lifted, or its item is current again.
- The record that staff took a description off an item is never changed.

## What's only tested

- Finding the candidates, and explaining some away. The search is compared with a plain one.
- Which references and volume names count as the same, with names that are typed in random ways.
- That a sure match is to the right item. In random histories an archive renumbers, rescans, reorders
  and binds its letters, and the test knows which is which.
- That a new version gets the restrictions of the earlier one's extracts and other versions that show
  the same pages, however they're numbered, whichever archive has them and whenever staff answer.
- That a restricted page guards every item that shows it, in whatever order they came, and no other item
  where pages can be followed. In random histories of one book, the test knows which leaves each item has.
- That descriptions, guards and extracts' restrictions follow runs, and that a match which is corrected,
  or undone and made again, ends up as if it had been right at first. In random histories a book's leaves
  are split, shuffled and bound, and the test knows which is on each page.
- That runs leave the earlier item's wording only where a match brings it, keep what staff did, and give
  the same descriptions if the match is undone first. Those random histories have untrue runs too.
- That no delivery ends a guard, opens a file, or gives a place to pages that staff haven't placed. And that when a
  delivery or an answer replaces an item, each of its guards either stands or is taken over.
- That no history loses wording or a place, leaves an item with the wrong status, or lets restricted
  pages come back in an open item. The random histories have two archives, and staff who answer, add,
  correct and undo matches, lift restrictions and remove descriptions.
- Following a description through an item's whole history, and showing its pages under the item's
  volume name. Random histories are compared with two models. One ignores volume names. The other also
  has `wholly`, links where the name and the range both differ, and matches that stay undone. Both
  check that rewording doesn't bring back what staff took off a part.
- That staff's later descriptions and places reach an item's later versions, and that a collection
  keeps its order.
- That each role gets only its own routes, and that a listing's order and paging give away nothing
  that's hidden. A reader can tell one thing: the refusal `scan_restricted` means that some restricted,
  waiting or unplaced item shares the file.
- What a search finds, its order, its paging and its `total`. Random histories compare it with a plain one.
- That older data gives the right answers, on samples that older builds saved (samples/).
- That an accepted upload can be read back, in random histories that damage and delete the stored files.
- Crashes, disk faults and simultaneous requests, in simulation.
- The largest deliveries and lists, in test/. A delivery of 1,000 entries takes about two
  seconds at most there, and matching 1,000 items to a volume of 4,000 parts about three. Other writers
  wait for such a match. Correcting one with 100 runs, on a volume of 1,000 parts, takes under half a
  second. Guards take longest when 1,000 restricted items have the same pages: a list of them all, or a
  file that they share, then takes about a second and a half. Replacing a restricted item may mean working out
  the guards of every item in its volumes, as when staff have opened one of its parts, or answer with runs or `wholly`.
  That takes under half a second for 4,000 items, and about four seconds for a volume of 20,000 parts.
- The largest searches, in test/. Each reads every text, which takes about half a second for 300,000 items.
  A reader's also works out the guards of all that it finds: about eight seconds if that's all 300,000, and
  just over one for 1,000 restricted items with the same pages. A search is stopped after 30 seconds of work.
