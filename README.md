# cusdec

cusdec is a terminal command for customs brokers. It checks a file of UN/EDIFACT D.96B CUSDEC
declarations before you submit it. It checks the ISO 9735 syntax, the order and nesting of the
segments, their contents, and the closing counts and references. It then prints each declaration's
structure, and says where each error is. A file that passes can still be wrong, so read
[Limits](#limits) too.

## Checking a declaration
Run `stet build` in this folder, which writes the program to tmp/main. Give the program your file,
and a [table](#the-table) of the segments that a declaration may have. This example uses the files in
samples/. They are all made up, **including the table,** so write your own from your customs office's
guide.

    $ tmp/main --table samples/cusdec.table --quiet samples/valid.edi
    samples/valid.edi: valid, 1 declaration

You may name any number of files, or `-` for standard input. The exit code is 0 if every file is
valid, and 1 if any has an error. It's 2 if a file or the table couldn't be used, or if the report
couldn't be written.

## The report
`--quiet` prints only the errors and the verdict. Without it, the structure comes first. The next
file has an apostrophe that wasn't escaped, a goods item with no description, and a mistyped
reference.

    $ tmp/main --table samples/cusdec.table samples/errors.edi
    samples/errors.edi
             interchange "IC1002"
               UNB "UNOC":"3" "HARBOUR BROKERS" "CUSTOMS" "270106":"0930" "IC1002"
               message "DEC2"
          1      UNH "DEC2" "CUSDEC":"D":"96B":"UN"
          2      BGM "929" "IMP-2027-0002" "9"
          3      UNS "D"
                 SG30[1]
          4        CST "1" "73181500"
          5        FTX "AAA" "" "" "Plumber"
    !     6        "s wrenches"
                 SG30[2]
          7        CST "2" "82041100"
                   SG33[1]
    !     8          MOA "38":"640.50"
          9      UNS "S"
    !    10      UNT "9" "DEC2"
    !          UNZ "1" "IC1020"
    samples/errors.edi:6:19: error: the tag "s wrenches" isn't three capital letters or digits
      in interchange "IC1002" > message "DEC2" > SG30[1], segment 6
    samples/errors.edi:8:1: error: SG30[2] is missing its required segment FTX before this segment
      in interchange "IC1002" > message "DEC2" > SG30[2] > SG33[1], segment 8
    samples/errors.edi:10:1: error: UNT's count is "9", but the message has 10 segments
      in interchange "IC1002" > message "DEC2", segment 10
    samples/errors.edi:11:1: error: UNZ's reference is "IC1020", but UNB's is "IC1002"
      in interchange "IC1002"
    samples/errors.edi: invalid, 4 errors

Each segment is under its groups, with its number in the message and a `!` if it has an error.
`SG30[2]` is the second SG30. Values are in quotes, with their escapes undone. Spaces divide
elements, and colons divide components. Each error then follows, with its line and column, and the
file's verdict comes last.

If a message doesn't fit the table, a group may be shown without its first segment, where that
blames fewer segments. The group is numbered and counts toward its limit, but the lost segment
doesn't count toward UNT.

    f.edi:13:1: error: SG30[1] is missing its required segment CST before this segment

## Wrapped files
A line break inside a segment is usually an error. But some systems export an interchange as one long
line, cut every 80 columns. Check those with `--wrapped`, or `-w`. It applies to all the files of a
run, standard input included, and not to the table.

    $ tmp/main --table samples/cusdec.table --quiet --wrapped samples/wrapped.edi
    samples/wrapped.edi: valid, 1 declaration

A line break inside a segment or a UNA is then no error. It's no part of a tag or a value, adds
nothing to a length, and isn't shown. A break is LF, CR or any run of them, and lines may have any
widths. Spaces next to a break aren't trimmed. Each error has the words that it would have if you
joined the lines, but its line and column are in the file as you gave it.

## The table
List the segments in order, each with `M` (required) or `C` (conditional) and a repeat limit. For a
group, write `group` and a name in place of the tag, and indent its entries with spaces.

    UNH M 1
    BGM M 1
    group SG1 C 99   # a comment
      RFF M 1
      DTM C 1
    DTM C 5
    UNT M 1

The entries start with `UNH M 1` and end with `UNT M 1`. Each group has a name of its own, and
starts with a segment that's `M 1`. A tag may be in any number of places.

Only spaces may come before a line's first word, in entries and layouts alike. The table is refused,
with the line's number, for a tab, a form feed, a stray CR or any other blank there. Blank lines and
comment lines are skipped, whatever blanks they have, and lines may end with LF or CRLF.

If the table has exactly two UNS lines, at any depth, UNS+D can take only the first, and UNS+S only
the second. In any other table, the letters decide no places.

## Layouts
A layout lists a segment's elements, in order. The service segments, which are UNB, UNG, UNH, UNS,
UNT, UNE and UNZ, are always checked against the standard's layouts. You may give layouts for the
other segments after the table's `UNT M 1`.

    layout CST in SG30
      item M n..5
    layout DTM
      composite M
        qualifier M an..3
        date C an..35 dated
        form C an..3

An element is a field, or a `composite` with fields indented below it. A field has a name (letters,
digits, `_` and `-`), `M` or `C`, and a format. Missing values, wrong formats, and extra components
or elements are errors. An empty conditional composite needs nothing, and a required one needs at
least one value.

- **Spaces don't fill a required value.** A required field that holds only spaces, escaped or not, is
  missing. So is a required composite with no required field, if it holds nothing else. This goes for
  service segments too. Otherwise spaces count: they make a conditional composite present, have to
  fit a conditional field's format, and are never trimmed.
- **A format gives a kind and a length.** The kind is `a` (A to Z and a to z, with no spaces or
  accents), `n` (a number) or `an` (anything). The length is exact, as in `a3`, or the greatest, as
  in `an..35`. Lengths count characters, with escapes undone.
- **A number may have a leading minus,** and one decimal mark with digits on both sides. Neither
  counts toward the length. The mark is the one in the interchange's UNA. With no UNA, or in syntax
  version 4, it's a point or a comma. Service segments allow only digits.
- **The component after a `dated` field gives the date's form.** 101 is YYMMDD, 102 is CCYYMMDD, and
  203 is CCYYMMDDHHMM. The date and time have to exist.
- **A segment takes the layout of the innermost group around it that has one for its tag,** or else
  the one without `in`. With neither, its contents aren't checked. A group's first segment is in that
  group, and guessed groups count. A segment that fits nowhere takes only the layout without `in`,
  and a message that isn't CUSDEC:D:96B:UN takes none.

The table is refused, with the line's number, if it has any of these mistakes.
- A line is malformed, a composite is inside another, or a layout or composite is empty.
- A layout has the same heading as another, or is for a service segment.
- A heading names an unknown group, or a tag that the table or that group doesn't hold at any depth.
- A `dated` field has no next component.

## Limits
### Mistakes that can pass
- **Code lists, national rules and security features aren't checked.**
- **CNT's totals aren't compared with the contents,** so a wrong one passes. Only the counts in UNT,
  UNE and UNZ are checked.
- **Nothing says which segments had no layout.** Their contents aren't checked, so if your table has
  lost its layout for MOA, `MOA+38:TWELVE` passes with no warning.
- **Text that should have been escaped passes if the pieces happen to fit.** With the sample table,
  `FTX+AAA+++Keep: dry` is valid, as the two components `Keep` and ` dry`. `Keep? dry` loses its
  question mark. `BOLTS 5'MEA` starts a new segment, and passes if UNT counts that one too.
- **UTF-8 text in a UNOC interchange may pass.** `Café` does, though the recipient will read it as
  `CafÃ©`. Such text only fails if one of its bytes isn't printable in Latin-1.
- **`1,200` may be read as 1.2.** A comma is a decimal mark if UNA says so, if there's no UNA, or in
  syntax version 4. So a thousands separator can pass for one.
- **A layout's `n` can't ask for digits alone.** It always allows a minus and a decimal mark, so
  `-1.5` passes as an item number.
- **A date that doesn't exist passes if its form isn't 101, 102 or 203,** or is left out, as in
  `DTM+137:20271399`. Only the field's format is then checked.
- **The same declaration can pass twice.** Separate files aren't compared, and nor are messages in
  different functional groups or interchanges.
- **A loose table lets a segment into the wrong section.** With only one UNS line, goods items may
  follow UNS+S. A conditional UNS may be absent, so totals may follow a lone UNS+D. If a UNS is in a
  group that repeats, the next repeat may have segments from above it.

### Reports that can mislead
- **A stray UNB can hide the rest of the file.** A segment that starts with UNB and a punctuation
  mark brings back the default separators, since that's how the interchange after one that was cut
  short is found. So where a UNA has chosen `~` as the terminator, nothing after the text
  `D~UNB, ROSSO` is read properly. The file still fails. Mend the first error, and check it again.
- **A UNA that can't be used stops the checking** if it's before the file's first segment, or
  straight after a UNZ.
- **A group that's shown without its first segment is a guess at what was lost,** so check it before
  you mend the file. No guess is made if it would blame as many segments, so a loss may go unnamed.
- **The segment that's blamed may not be the one that's wrong.** Near a repeat limit, the report may
  blame more segments than it needs to. If UNS+D is mistyped as UNS+S, the later UNS+S is blamed.

### With `--wrapped`
- **A terminator that's lost at the end of a line can't be told from a wrap,** so the two segments
  are read as one. The file can pass if UNT also counts them as one.
- **A line break is never one of UNA's six characters.** A file that uses one as its terminator has
  to be checked without the option.

### Time and memory
A message of 999,999 short segments takes a few seconds and under 300 MB, with or without layouts.
Longer segments take more, so a file of 43 MB takes about 340 MB. With two layout errors in every
segment, the message takes about 5 s and 1 GB. `--wrapped` adds a second copy of the file in memory,
and about 40 MB for a million errors.

**Any ambiguous table can be slow,** and no time is promised for one. A table is ambiguous if the
same segments can be read in more than one way. The verdict and the structure are the same however
long they take.

It's slowest where repeat limits decide among the readings, even if no limit is large.
Take an entry's limit and those of the groups around it, leave out the largest, and multiply the
rest. At worst, the time for each segment grows with the square of that product, and the memory with
the product itself. Both also grow with the number of places that a tag has. These times were
measured.

- Where a run of segments can be one repeat of a group or two, 40,000 of them take under a second.
- With one large limit around limits of 9, 5 and 5, as in test/ambiguous.sh, 30,000 segments take
  under a second. A million take about 12 s and 1.1 GB.
- With three to five levels of ambiguous groups, whose limits are from 2 to 99 inside one of 99 or
  999, 20,000 segments usually take under a second. But some of the 5,000 cases tried took 8 s.
- Two large limits, one inside the other, are the slowest, if a message has more of a tag than either
  allows. At 999, 3,600 segments take 2 s. At 9999, 36,000 hadn't finished after 100 s and 750 MB.

## What's proved
The compiler has proved these statements for every input, apart from the parts that are said to be
only tested. `stet prove` proves them again. Each is about a run that finishes, and about the table
as the program has read it. With `--wrapped`, what's said of a file holds once its lines are joined.

They all rely on some steps that are only tested. Those are reading the command line, the table and
the files, handing the right table, file and options to the checks, and printing the report.

- **Escaped text is never split.** If you escape the separators and release characters in a segment's
  values, the segment ends at its own terminator, and exactly those values are read back, in the
  same elements and components. This holds whichever separators the interchange chooses. The
  repetition separator of syntax version 4 is only tested.
- **No segment is skipped.** Each starts where the one before it ended, apart from blanks and one
  usable UNA, whose separators it then takes. The reading only stops early at a UNA, and with an
  error. That UNA is before the first segment, straight after a UNZ, or the last thing in the file.
  A file whose last segment has no terminator never passes.
- **A wrong count or reference in UNT, UNE or UNZ never passes, and nor does a missing trailer.** In a
  valid file, each UNB, UNG and UNH has its trailer. Each trailer has its own header, repeats that
  header's reference, and gives the true number of segments, messages or groups.
- **A valid file's envelopes are properly nested.** None is empty, and no segment is outside them. No
  two messages or functional groups that are directly in the same envelope share a reference.
  Messages in different functional groups may.
- **A file never passes with a UNG that names another type, agency, version or release** than
  CUSDEC:D:96B:UN's. That it has to name them before syntax version 4 is only tested.
- **A file that holds the same interchange twice never passes.** That is, two UNBs with the same
  sender, recipient and reference, byte for byte once escapes are undone. Separate files aren't
  compared. Refusing a UNB that has no reference is only tested.
- **A message that breaks the table's order, required entries or limits never passes.** Nor does one
  that isn't CUSDEC:D:96B:UN, that has UNS+D or UNS+S twice, or that has S before D.
- **If the table has exactly two UNS lines, no segment of a valid file is on the wrong side of its
  message's UNS+D or UNS+S.** The exception is a UNS that the table puts in a group that repeats.
  Taking the first line as D and the second as S is only tested, and so is refusing a UNS that has
  no letter.
- **In a valid file, each segment is in the right group.** Its depth and its heading, such as
  `SG30[2]`, are ones that the table allows. Where there's a choice, each segment takes the innermost
  and then the earliest place from which the rest of the message still fits.
- **A guess at a lost segment never makes a file pass,** and none is made in a message that fits.
- **A file never passes with a segment that breaks its layout,** which is that of the innermost
  group that has one. This covers missing and extra values, formats, numbers and dates. Taking the
  decimal mark from UNA, and counting the characters of an `an` value, are only tested.
- **A segment never keeps its layout with a required value that's only spaces.** Service segments go
  through the same check, but which of their values are required is only tested. So is the report
  of a UNB that lacks its character set or syntax version.
- **A segment that keeps its layout is never blamed for it.** In an invalid file, finding the group
  that decides its layout is only tested.
- **Escaping a character never changes whether a value fits its format.**
- **Layouts never move a segment or hide an error.** With or without them, the structure is the
  same, and each error that's found without them is still found.
- **A file that keeps the rules above is valid,** unless it's empty or has an error in its syntax. A
  whole message that keeps the table is never blamed for its structure. The checks of syntax are only
  tested: UNA's and UNB's settings, the bytes between segments, tags, characters, the layouts of
  service segments, and their dates and times.
- **Without `--wrapped`, a file is checked exactly as it was read.**
- **With `--wrapped`, only line breaks are taken out,** and where the lines were cut makes no
  difference to what's checked. Breaks at the very start of the file are left in.
- **A place in the joined text is traced back to the same byte in your wrapped file.** Doing that for
  each error, and counting its line and column, are only tested.
- **The exit code is 0** just if as many files were checked as were named, each was valid, and their
  reports were written. Asking for `--help` also gives 0.

The claims are on `validate`, `check_contents`, `check_elements`, `check_against`,
`check_message_header`, `check_group_header`, `read_segments`, `reads_back`,
`any_spelling_reads_back`, `check_file` and `main`, and in src/wrapping.stet.
`stet prove --list-claims` prints them all.

## What's checked as it runs
If one of these checks fails, the program crashes and doesn't give a verdict.
- A table, once it's read, has the shape that the proofs rely on.
- Each segment of a message that doesn't fit is only put at an entry that it can take.
- Every index is in range, and no sum overflows.

## What's only tested
These are tried on examples and on generated inputs, so a rare case could still be wrong.
`stet test --scripts` runs the tests. The examples are sorted by subject, in src/*_examples.tests.

- **The table is read rightly, and the structure is printed rightly.** Generated tables and messages
  of up to 300 segments go through both steps, and the printed lines are compared with those of a
  model, which is a slow and simple program for the same job. Each kind of blank is tried at each
  place in a table's indents.
- **Errors of syntax are found, and the right separators apply without a UNA.** Generated files with
  every envelope, character set and syntax version have to pass, and there are examples of each
  error. An unusable UNA inside an interchange has to get the report that any other word would.
- **An invalid file gets the right report.** This covers which segments are blamed, their groups,
  each error's words, line and column, and the choice between exit codes 1 and 2. Where no repeat
  limit is reached, a model that tries every reading checks the segments that are blamed, the guesses
  and the groups. Another checks which layout each segment takes, in generated tables and damaged
  messages.
- **A wrapped file gets the right report.** Damaged files are cut at random, and have to get the
  joined file's report, with each error moved to its character. Generated files whose breaks are all
  between segments have to get the same report with `--wrapped` as without it.
- **A damaged file gets a report,** and doesn't crash the program or make it run forever.
- **A large file is checked in seconds,** unless its table is ambiguous. The scripts in test/ try
  messages of 999,999 segments. The figures under [Limits](#limits) were measured by hand.
