# Reviews

## 2027-01-09, after searching was added

Tried through the built server: each Latin, Greek and Cyrillic letter in a search, odd queries and references,
strangers and each role, one delivery sent three times at once beside rewordings and searches, and paging after
a kill. Also large holdings of several shapes, and the gaps that README.md and NOTES.md name.

About 2,300 random histories had deliveries, answers, runs, undone matches, lifts and rewordings. In none did a
request panic, a delivery open an item, a scan or a guarded volume's words, or a replacement lose wording.

### Bugs

**1. A reader's search by an old reference fails on 40,000 current items, if they were split, bound and split again.**
- Input: for each `v` from 0 to 39, make four deliveries, all in the volume `Vol v` and titled "Agency letters".
  Nothing is restricted, and every entry after the first is `matched`.
  1. `RG10/v`, pages 1 to 1,000. Place it in a collection.
  2. `Av/1` to `Av/1000`, a page each, with the same scan.
  3. `Wv`, pages 1 to 1,000, with a new scan.
  4. `Bv/1` to `Bv/1000`, a page each, with `Wv`'s scan.

  Then a reader asks for `GET /search?q=rg10&limit=1`.
- Right answer: 200 and `total` 40,000, in a few seconds. The ticket says that an old reference leads to the items
  that continue it, however many matches back. Staff get that answer in 0.3 s, and README.md gives about eight
  seconds for a reader's search that finds 300,000 items.
- What it did: 504 `unavailable` after 30 s, so the reader gets no page at all. With just ten such volumes it took
  15 s, and with one, `rg10/7`, one to two seconds. With 100 volumes of 200 pages it took 6 s.

**2. A search misses letters with a stroke or a hook that README.md says it finds.** This one is small.
- Input: give an item the name "Kⱡawⱡa", with the barred l of Ktunaxa (ⱡ, U+2C61), and search for `klawla`.
- Right answer: the item. README.md says that "underlines, hooks and strokes" are ignored in Latin, Greek and
  Cyrillic, and ⱡ isn't among its exceptions. The ticket asks it to say which letters this doesn't work for.
- What it did: 200 and no results, as for `kławła`. Other unlisted letters are missed too: ᵽ, ꞹ, ꞡ, ꞥ, ⱨ, ⱳ, ɦ and ɽ
  among over a hundred Latin ones, and the Cyrillic ғ, қ, ң, ӄ and ӈ among 34.

### For the owner to decide

Each of these happened when it was tried. README.md or NOTES.md allows it, but it could hurt someone.

What's restricted can get out:
- **A delivery opens a guarded extract.** This is the known fault in NOTES.md. V (1–200, restricted) and E (40–45)
  come together and are placed. A (1–100) is matched to V, and staff open it. When B (101–200) is delivered, any
  reader gets E and its scan.
- **A renumbering can open a restricted letter, and nobody is asked.** O (1–10) is open and placed, and R (11–12) is
  restricted. R comes back as pages 1–2, with a new reference and scan. It's `matched` to O, takes O's place and
  the name on O's page 1, and any reader gets its scan.
- **A search can spell out a restricted item's title, if an unrestricted earlier version had the same one.** V,
  "Illness of Paul", is never placed. One delivery replaces it with A, and with B, which keeps that title and is
  restricted. Staff place A. A reader can open neither V nor B, yet `illness of p` finds A. The same happens when
  staff restrict a rescan of V, and set its guard aside on an extract.
- **An opened part shows names from pages that it doesn't have.** A restricted volume has a name on page 142. Its
  part comes as pages 1–50 of another volume name, is matched without runs, and is opened. Readers see that name,
  and can now search for it.
- Restricting an item doesn't recall a list that has been sent. The archive reads it until staff withdraw it.
- If the parts of one split have no page numbers, restricting one leaves the other open, whatever pages it shows.

A family can be told that there's nothing:
- **An old reference stops leading to an open part when another part is restricted, if that one came earlier.**
  `RG10/7` is never restricted. Pages 1–100 come in one delivery, and 101–200 in the next. Once staff restrict the
  first, a reader's `rg10/7` finds nothing, though they can open the second. The ticket has no such exception. This
  goes further than the open question in NOTES.md, which is about a restricted earlier version.
- A reference that's only in an entry's `former_references` finds nothing, even for staff.

An archive can be sent a wrong page:
- Staff draft a list with a name on page 142, and then give runs that make it page 42. The draft can still be sent,
  with no warning, and gives page 142 of the old volume beside the new reference.

## 2027-01-09, a second look, at scans and stored files

Tried through the built server, where the review above didn't look:
- Files that several items share, with waiting, unplaced and replaced items among them.
- Damaged and missing scans and data files, an upload cut short, a linked data folder, and two servers on one folder.
- A scan of 4 GiB, and uploads and downloads that take 100 s.
- Answers, restrictions, sends and withdrawals at the same time, and a repeated delivery after a kill.
- Disabled and reset accounts, odd account names, odd text in a list's CSV, and another archive's `from`.
- Large questions, lists and shared files, and rewording a volume that has 20,000 later versions.

Nothing turned up but what follows. The two bugs above weren't tried again, since the code hasn't changed.

### Bugs

**1. A delivery gives any reader a restricted letter's new scan, while its match is waiting for staff.**
- Input: all pages are in `Vol 7`, and the reader has no clearances.
  1. Deliver `O` (1–10) and `R` (11–12), each with its own scan. Place both, and restrict R as `family`.
  2. Upload one new file that has both letters. In one delivery, give it as the scan of `O` (1–10), and of `R2`
     (21–22, with `former_references` `["R"]`). O is `matched`. R2 is `doubtful`, with the restricted R as its candidate.
  3. The reader asks for `GET /catalog/:id/scan` of the new O.
- Right answer: 403 `scan_restricted`, as it is once staff answer that R2 continues R. By rule 5 in NOTES.md, no reader
  sees a doubtful item until staff have answered. By rule 11, none sees restricted pages through another item,
  whatever the order of deliveries and matches. Staff did nothing here but enter the delivery.
- What it did: 200 and the whole file, with the restricted letter in it. R2's own scan got 404.
- It's the same if R had no page numbers, and comes back as `R` with pages 11–12.
- It's also the same if the second entry is `new`, such as `N` (11–200). The reader gets 190 pages that staff haven't
  placed, though README.md says that "a delivery opens no pages that nobody has looked at".
- README.md's proved rule, "A reader gets a scan exactly when…", allows all three, so it disagrees with those rules.

**2. Uploading a good copy of a damaged scan gets 200, but the copy isn't kept.**
- Input: upload a scan of 300,000 bytes, deliver it and place its item. Stop the server, and cut the scan's file in
  the data folder's blobs/ to 1,000 bytes. After a start, the item's scan gets 503. Send the original bytes to
  `POST /scans` again, and ask for the scan again.
- Right answer: the scan can be read again, or else the upload is refused. A 200 tells staff that the office holds
  those bytes, so they may discard the only good copy.
- What it did: 200, with the right `sha256` and `size`, and the scan still got 503. It's the same if the file is
  deleted, or partly overwritten.

### For the owner to decide

Each of these happened when it was tried. README.md or NOTES.md allows it, or says nothing, but it could hurt someone.

What's restricted or unseen can get out:
- **Opening a redacted rescan opens the unredacted original.** A (1–10, open and placed) and B (11–12, restricted) share
  a file. B comes again with a redacted scan of its own, and staff lift the restriction from that version alone. Any
  reader then gets the old file through A, though the old B is still restricted.
- **Placing one letter opens the whole volume that it was bound into.** L (40–41) isn't placed yet when W (1–200)
  replaces it. Staff place L, and any reader gets W and its scan, with no question asked.
- **Volume names that look the same can count as two volumes.** `Côte 7` (1–200) is restricted. Its pages 1–100 come with
  the ô typed as o and a combining accent. They're `new`, with no restriction or guard, and open once they're placed. A
  no-break space in the name, or at its end, does the same.
- If the server is killed and state.1 is then cut short, as in a bad copy, it starts without the later changes. A
  restriction was lost that way, and a reader got the scan. The log mentions only 89 stray bytes. After a clean stop,
  the same damage is refused.

A name can land on the wrong record:
- **Two unrelated items with the same placeholder scan are taken for one.** `L1`, a letter, comes with a "not yet
  scanned" image and no pages, and is named and placed. Later `M9`, a map, comes with the same image. It's `matched`, and
  takes the letter's name and place. The letter is replaced, so readers no longer see it.

Some large work is within README.md's limits, but is refused or slow:
- A list of 1,000 notes of 40,000 bytes can be drafted, but sending it gets 413. One of 800 can be sent.
- Splitting a volume into 1,000 parts gets 413 if it has 2,100 names without pages. With 1,000 names it works.
- A delivery of 1,000 entries takes about 7 s when 10,000 held items share their file, and 23 s when 19,000 do.
