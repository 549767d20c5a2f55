# Notes

## Open questions about the spec
- **Is CNT a "closing count"?** It's taken not to be. What a CNT totals depends on a code list, and
  code lists are left out, so only the counts in UNT, UNE and UNZ are compared with the contents.
- **What's "the right group" if the table allows two readings of a message?** Each segment, from
  first to last, takes the innermost and then the earliest place from which the rest of the message
  still fits. Such a table isn't refused.

## Rules that must always hold
1. An escaped separator in my goods description never splits it, and never changes a count.
2. Each segment lands in the right group, even when its tag is allowed at several depths.
3. A closing count or reference that disagrees with the contents always fails validation.
4. A declaration that breaks my table's order, required entries or repeat limits never passes, and
   one that keeps them is never blamed for its structure.
5. A file that was cut short, or whose envelopes aren't properly nested, never passes.
6. However damaged a file is, I get a report that says where, and no crash.
