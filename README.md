# Returned Records, Community Names

An HTTP store for records that outside archives return to a First Nation's records office.
SPEC.md says what it's for, and NOTES.md what must always hold.
