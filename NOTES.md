# Notes

## Open questions
SPEC.md is a brief, so these were decided without the office. Each takes the more guarded choice.

- **Whom does a restriction keep out?** The spec doesn't say. Here it's a label that the office
  chooses, and a community reader needs a clearance for every label on an item. Staff see everything.
- **Who may lift a restriction?** Here any member of staff, with a reason that's kept. The office
  may want an Elder's or a second person's approval.
- **May a correction to a restricted item be sent back?** Here only if staff name each of its
  restrictions as they choose it. A restriction that's added after sending doesn't recall the list,
  but staff can withdraw it.
- **Do archives enter their own deliveries?** Here staff do, since the result of matching would tell
  an archive what the office holds.

## Rules that must always hold
1. A delivery never overwrites or loses our wording, or changes how we've arranged things.
2. A delivery never loosens a restriction. Only staff lift one, and their reason is kept.
3. An item that continues or combines earlier items inherits all of their restrictions.
4. An outside archive sees only the corrections that we chose to send to it, as we sent them.
5. When a match is doubtful, staff are asked, and no reader sees the item until they've answered.
6. Nobody reads a restricted item or its scan without clearance for every one of its restrictions.
7. What an archive delivered is kept as it came, even after it has been replaced.
