# Reviews

## 2027-01-09, after searching was added

Tried through the built server: each Latin, Greek and Cyrillic letter in a search, odd queries and references,
strangers and each role, one delivery sent three times at once beside rewordings and searches, and paging after
a kill. Also large holdings of several shapes, and the gaps that README.md and NOTES.md name.

About 2,300 random histories had deliveries, answers, runs, undone matches, lifts and rewordings. In none did a
request panic, a delivery open an item, a scan or a guarded volume's words, or a replacement lose wording.

### Bugs

**1. A reader's search by an old reference fails on 40,000 current items, if they were split, bound and split again.**
- Input: for each `v` from 0 to 39, make four deliveries, all in the volume `Vol v` and titled "Agency letters".
  Nothing is restricted, and every entry after the first is `matched`.
  1. `RG10/v`, pages 1 to 1,000. Place it in a collection.
  2. `Av/1` to `Av/1000`, a page each, with the same scan.
  3. `Wv`, pages 1 to 1,000, with a new scan.
  4. `Bv/1` to `Bv/1000`, a page each, with `Wv`'s scan.

  Then a reader asks for `GET /search?q=rg10&limit=1`.
- Right answer: 200 and `total` 40,000, in a few seconds. The ticket says that an old reference leads to the items
  that continue it, however many matches back. Staff get that answer in 0.3 s, and README.md gives about eight
  seconds for a reader's search that finds 300,000 items.
- What it did: 504 `unavailable` after 30 s, so the reader gets no page at all. With just ten such volumes it took
  15 s, and with one, `rg10/7`, one to two seconds. With 100 volumes of 200 pages it took 6 s.

**2. A search misses letters with a stroke or a hook that README.md says it finds.** This one is small.
- Input: give an item the name "Kⱡawⱡa", with the barred l of Ktunaxa (ⱡ, U+2C61), and search for `klawla`.
- Right answer: the item. README.md says that "underlines, hooks and strokes" are ignored in Latin, Greek and
  Cyrillic, and ⱡ isn't among its exceptions. The ticket asks it to say which letters this doesn't work for.
- What it did: 200 and no results, as for `kławła`. Other unlisted letters are missed too: ᵽ, ꞹ, ꞡ, ꞥ, ⱨ, ⱳ, ɦ and ɽ
  among over a hundred Latin ones, and the Cyrillic ғ, қ, ң, ӄ and ӈ among 34.

### For the owner to decide

Each of these happened when it was tried. README.md or NOTES.md allows it, but it could hurt someone.

What's restricted can get out:
- **A delivery opens a guarded extract.** This is the known fault in NOTES.md. V (1–200, restricted) and E (40–45)
  come together and are placed. A (1–100) is matched to V, and staff open it. When B (101–200) is delivered, any
  reader gets E and its scan.
- **A renumbering can open a restricted letter, and nobody is asked.** O (1–10) is open and placed, and R (11–12) is
  restricted. R comes back as pages 1–2, with a new reference and scan. It's `matched` to O, takes O's place and
  the name on O's page 1, and any reader gets its scan.
- **A search can spell out a restricted item's title, if an unrestricted earlier version had the same one.** V,
  "Illness of Paul", is never placed. One delivery replaces it with A, and with B, which keeps that title and is
  restricted. Staff place A. A reader can open neither V nor B, yet `illness of p` finds A. The same happens when
  staff restrict a rescan of V, and set its guard aside on an extract.
- **An opened part shows names from pages that it doesn't have.** A restricted volume has a name on page 142. Its
  part comes as pages 1–50 of another volume name, is matched without runs, and is opened. Readers see that name,
  and can now search for it.
- Restricting an item doesn't recall a list that has been sent. The archive reads it until staff withdraw it.
- If the parts of one split have no page numbers, restricting one leaves the other open, whatever pages it shows.

A family can be told that there's nothing:
- **An old reference stops leading to an open part when another part is restricted, if that one came earlier.**
  `RG10/7` is never restricted. Pages 1–100 come in one delivery, and 101–200 in the next. Once staff restrict the
  first, a reader's `rg10/7` finds nothing, though they can open the second. The ticket has no such exception. This
  goes further than the open question in NOTES.md, which is about a restricted earlier version.
- A reference that's only in an entry's `former_references` finds nothing, even for staff.

An archive can be sent a wrong page:
- Staff draft a list with a name on page 142, and then give runs that make it page 42. The draft can still be sent,
  with no warning, and gives page 142 of the old volume beside the new reference.
