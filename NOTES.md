# Notes

## Rules that must always hold
1. An escaped separator in my goods description never splits it, and never changes a count.
2. Each segment lands in the right group, even when its tag is allowed at several depths.
3. A closing count or reference that disagrees with the contents always fails validation.
4. A declaration that breaks my table's order, required entries or repeat limits never passes, and
   one that keeps them is never blamed for its structure.
5. An interchange that was cut short, or whose envelopes aren't properly nested, never passes.
6. However damaged a file is, I get a report that says where, and no crash.
7. With two UNS in my table, a file never passes with a segment on the wrong side of a UNS+D or UNS+S
   that its message has. The one exception: a group that holds a UNS may repeat, and its next repeat
   may have segments from above that UNS.
8. Guessing at a lost segment never makes a file pass, and never changes how a message that fits is
   read.
9. A file that holds the same interchange twice never passes.
10. A file never passes with a segment that breaks its layout, and a segment that keeps its layout is
    never blamed for it.
11. Escaping a character never changes whether a value fits its format.
12. Layouts never move a segment to another group, and never hide an error that I'd get without them.
13. An error's line and column always point into the file as I gave it.
14. A file with no line break inside a segment or a UNA gets the same report with `--wrapped` as
    without it.
15. Without `--wrapped`, every file's report is what it would be if there were no such option.
16. A table is read with the nesting that its indents show, or is refused.
17. A file never passes with a required value that's only spaces.

## Other rules
Syntax
- Syntax versions 1 to 4 are read. In version 4 the repetition separator has to be released, since no
  element in D.96B repeats. A space for it in UNA means that there's none. Before version 4, UNA's
  fifth character has to be a space.
- A version 4 UNB may give its syntax release, as in `UNOC:4:::01`.
- A UNA applies only to the interchange that follows it. Without one, the separators are `:+?'`, or
  level B's control characters if IS3 follows UNB. A space in place of the release character means
  that there's none.
- UNA or UNB followed by a letter, a digit or a space is only a word, and is reported as a bad tag.
- Line breaks between segments are ignored. One inside a segment is an error, except with
  `--wrapped`. Other blanks between segments, and a byte order mark, are always errors.
- Text has to be in the character set that UNB names, so UNOA allows no small letters. A released
  separator is always allowed. UNOD to UNOK allow any printable byte, and UNOX isn't supported.
- Empty elements and components at the end of a segment are allowed. Components in a tag aren't.
- The service segments are UNB, UNG, UNH, UNS, UNT, UNE and UNZ. Their elements are always checked,
  for presence, length and kind of character. Any other segment's are checked only by its layout.
- In UNB and UNG, a date has to be in the calendar. A two-digit year is 20YY, and there's no year
  0000. A time is from 0000 to 2359, with minutes up to 59. A value that's missing or breaks its
  format gets only that error.
- A required value that's only spaces is missing, but is still compared as it is with other values.
  So a blank letter in UNS also can't start a section, and two blank references are the same.
- UNB's character set or syntax version is reported as `""` if it's empty or only spaces.

With `--wrapped`
- It applies to every file of the run, standard input included, and never to the table.
- A break is LF, CR or any run of them, at any width. It's no part of a tag, a value or UNA's six
  characters, and never ends a segment. Spaces next to it are kept.
- A break may come between the bytes of one character, or after a release character, which then
  releases the first character after the break.
- An error has the words and the character that it would have in the joined file. Its line and column
  are that character's in the wrapped file.
- Breaks at the very start of a file aren't wraps, because of rule 14. So a byte order mark after
  them is part of a bad tag, and a file of nothing but breaks is empty at line 1, column 1.

Envelopes
- A file has one interchange or more, and every message has to be in one. No envelope may be empty.
- An interchange has either functional groups or ungrouped messages, and UNZ counts whichever it has.
- Only UNT, UNE and UNZ have closing counts. CNT isn't one, and isn't compared with the contents.
- A count may have leading zeros. References are compared exactly, once their escapes are undone.
- Two messages or groups that are directly in the same envelope can't have the same reference.
- An interchange with the same sender, recipient and reference as any earlier one in its file gets
  one error, at its UNB. All components of sender and recipient are compared, byte for byte, with
  escapes undone and empty ones at the end ignored. An empty reference matches nothing. Separate
  files aren't compared.
- Every message has to be CUSDEC:D:96B:UN, and a UNG mustn't name another type, agency, version or
  release. Those are reported in that order. In syntax version 4 it may leave them out, but one
  that's padded with spaces is another name.
- A message has at most one UNS+D and one UNS+S, in that order, and no other UNS.

The table
- A blank is any of Unicode's spaces, a tab, a line or page break, or a zero-width space or joiner.
  One that's wrongly in an indent is reported before any other mistake in the table.

Groups
- If the table allows two readings of a message, each segment, from first to last, takes the
  innermost and then the earliest place from which the rest of the message still fits.
- Such an ambiguous table is allowed, even if it's slow, as README.md describes.
- Letters decide no places in a message whose letters are already wrong: missing, unknown, repeated,
  or S before D. Where they do decide, a UNS that's out of place is named with its letter.

Layouts
- A layout's heading isn't indented. Its elements share one indent, and each composite's fields share
  a deeper one. Fields may share a name, and may be named `composite` or `layout`.
- An empty layout or composite is refused at its own line, and a misplaced `dated` at its field's.
- A composite with one field is reported like a plain field, with no component number.
- A date's form is compared exactly, so `0102` isn't 102. It counts even if it breaks its own format.
- A segment that's placed in a group against the rules, such as one repeat too many, still takes that
  group's layout. Layouts apply in a message that has no UNT, too.
- A segment outside every message takes no layout.
- A segment's layout errors are at its first column. They follow its errors of structure, in the
  order of its elements.

Errors
- Checking goes on after every error, except a UNA that can't be used where an interchange is due:
  before the file's first segment, or straight after a UNZ. Anywhere else, or straight after a
  usable UNA, it's an ordinary segment, with the separators in force and a bad or unknown tag.
- In a message that doesn't fit the table, the reading that blames the fewest segments is chosen.
  Where repeat limits decide which that is, it may be missed. A segment that fits nowhere is left
  out, but still counts toward UNT.
- A group may be opened without its first segment, if that one, put back, and the next segment would
  both keep the table. The next has to be in that group, and is the one that's blamed.
- Of readings that blame as many segments, the one with the fewest such guesses is chosen. After
  that, each segment in turn keeps the rules if it can, takes the innermost and then the earliest
  place, and is left out last of all. A guess ranks by the place of its lost segment.
- A run of repeats over the limit is one error, and so is a run of segments outside any message.
- A message with no UNT isn't also blamed for the required entries after its last segment.
- Lines end at LF, or at CR in a file that has no LF. Columns count bytes, from 1.
- A byte that can't be shown safely is written as `\xNN`.
- An error quotes only the first 80 bytes of a value.
