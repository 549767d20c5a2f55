# Notes

## Rules that must always hold
1. An escaped character is ordinary text. It never splits my goods description, never changes a
   count, and never changes whether a value fits its format.
2. Each segment lands in the right group, even when its tag is allowed at several depths.
3. A closing count or reference that disagrees with the contents always fails validation.
4. A declaration that breaks my table's order, required entries or repeat limits never passes, and
   one that keeps them is never blamed for its structure.
5. An interchange that was cut short, or whose envelopes aren't properly nested, never passes.
6. However damaged a file is, I get a report and no crash. Each error's line and column point into
   the file as I gave it.
7. With two UNS in my table, a file never passes with a segment on the wrong side of a UNS+D or UNS+S
   that its message has. The one exception: a group that holds a UNS may repeat, and its next repeat
   may have segments from above that UNS.
8. Guessing at a lost segment never makes a file pass, and never changes how a message that fits is
   read.
9. A file that holds the same interchange twice never passes.
10. A file never passes with a segment that breaks its layout, or with a required value that's only
    spaces. A segment that keeps its layout is never blamed for it.
11. Layouts never move a segment to another group, and never hide an error that I'd get without them.
12. A file with no line break inside a segment or a UNA gets the same report with `--wrapped` as
    without it.
13. A table is read with the nesting that its indents show, or is refused.

## Other rules
### Syntax
- Syntax versions 1 to 4 are read. In version 4 the repetition separator has to be released, since no
  element in D.96B repeats. A space for it in UNA means that there's none. Before version 4, UNA's
  fifth character has to be a space.
- A version 4 UNB may give its syntax release, as in `UNOC:4:::01`.
- A UNA applies only to the interchange that follows it. Without one, the separators are `:+?'`, or
  level B's control characters if IS3 follows UNB. A space in place of the release character means
  that there's none.
- UNA or UNB followed by a letter, a digit or a space is only a word, and is reported as a bad tag.
- Line breaks between segments are ignored. Other blanks between segments, and a byte order mark,
  are always errors.
- Text has to be in the character set that UNB names, so UNOA allows no small letters. A released
  separator is always allowed. UNOD to UNOK allow any printable byte, and UNOX isn't supported.
- Empty elements and components at the end of a segment are allowed. Components in a tag aren't.
- In UNB and UNG, a date has to be in the calendar. A two-digit year is 20YY, and there's no year
  0000. A time is from 0000 to 2359, with minutes up to 59. A value that's missing or breaks its
  format gets only that error.
- A required value that's only spaces is still compared as it is with other values. So a UNS whose
  letter is a space also can't start a section, and two references of one space are the same.
- UNB's character set or syntax version is reported as `""` if it's empty or only spaces.

### With `--wrapped`
- A break may come between the bytes of one character, or after a release character, which then
  releases the first character after the break.
- Breaks at the very start of a file aren't wraps, because of rule 12. So a byte order mark after
  them is part of a bad tag, and a file of nothing but breaks is empty at line 1, column 1.

### Envelopes
- A file has one interchange or more. An interchange has either functional groups or ungrouped
  messages, and UNZ counts whichever it has.
- A count may have leading zeros. References are compared exactly, once their escapes are undone.
- An interchange that repeats an earlier one in its file gets one error, at its UNB. All components
  of sender and recipient are compared, and empty ones at the end are ignored. An empty reference
  matches nothing.
- A UNG's wrong type, agency, version and release are reported in that order. In syntax version 4 it
  may leave them out, but one that's only spaces is another name.
- A UNS has no other letter than D or S.

### The table
- A blank is any of Unicode's spaces, a tab, a line or page break, or a zero-width space or joiner.
  One that's wrongly in an indent is reported before any other mistake in the table.

### Groups
- Letters decide no places in a message whose letters are already wrong: missing, unknown, repeated,
  or S before D. Where they do decide, a UNS that's out of place is named with its letter.
- In a message that doesn't fit the table, the reading that blames the fewest segments is chosen.
  Where repeat limits decide which that is, it may be missed. A segment that fits nowhere is left
  out, but still counts toward UNT.
- A group may be opened without its first segment, if that one, put back, and the next segment would
  both keep the table. The next has to be in that group, and is the one that's blamed.
- Of readings that blame as many segments, the one with the fewest such guesses is chosen. After
  that, each segment in turn keeps the rules if it can, takes the innermost and then the earliest
  place, and is left out last of all. A guess ranks by the place of its lost segment.

### Layouts
- A layout's heading isn't indented. Its elements share one indent, and each composite's fields share
  a deeper one. Fields may share a name, and may be named `composite` or `layout`.
- An empty layout or composite is refused at its own line, and a misplaced `dated` at its field's.
- A composite with one field is reported like a plain field, with no component number.
- A date's form is compared exactly, so `0102` isn't 102. It counts even if it breaks its own format.
- A segment that's placed in a group against the rules, such as one repeat too many, still takes that
  group's layout. Layouts apply in a message that has no UNT, too.
- A segment outside every message takes no layout.
- A segment's layout errors are at its first column. They follow its errors of structure, in the
  order of its elements.

### Errors
- Checking goes on after every error, except a UNA that can't be used where an interchange is due.
  Anywhere else, or straight after a usable UNA, such a UNA is an ordinary segment, with the
  separators in force and a bad or unknown tag.
- A run of repeats over the limit is one error, and so is a run of segments outside any message.
- A message with no UNT isn't also blamed for the required entries after its last segment.
- Lines end at LF, or at CR in a file that has no LF. Columns count bytes, from 1.
- A byte that can't be shown safely is written as `\xNN`.
- An error quotes only the first 80 bytes of a value.
