# Reviews

## 2027-01-06, at 67e4597
**No bug was found in the program.**

### What was tried
- **Wrapping.** 6,000 files, most of them damaged, were cut at random with LF, CR and CRLF, down to
  one byte a line. They included UTF-8 and level B. Each got its joined form's report, with each error
  at its character. Another 4,000, with breaks only between segments, got the same report with `-w`
  as without. The wrapped valid sample fails wherever it's cut short.
- **Groups.** About 27,000 generated messages, with lost, moved, doubled and over-limit segments,
  went through the sample table and a larger one like D.96B's, written from memory. A separate search
  of every reading agreed on the number of segments blamed in all but 8 (see 7 below).
- **Odd input.** 6,000 damaged tables, odd blanks and line ends in a table, huge counts and limits, an
  interchange twice and inside another, text that looks like UNA or UNB, random bytes, a link, a
  folder, a full disk, and the report piped back in. Nothing crashed.
- **Size.** A million segments take 1 to 2 s, wrapped or not, and 6 s with a stray segment under the
  larger table. A valid 43 MB message took 340 MB, where README.md said under 300. The slow kind of
  table that README.md names wasn't reproduced, by hand or in 1,500 random ambiguous tables.

### For the owner to decide
Each was seen, and README.md or NOTES.md allows it. The table is the sample's, unless one is given.

These pass:
1. **A wrong CNT total,** such as `CNT+5:77` after two goods items.
2. **The same declaration twice,** if the copies are in two files of one run, in two functional groups
   of one interchange, or in two interchanges whose sender `É` is in Latin-1 and then in UTF-8.
3. **Text that should have been escaped.** `FTX+AAA+++Keep: dry` is read as two components, and
   `Keep? dry` passes although its question mark is taken for a release character.
4. **A date that doesn't exist, if its form is missing or unknown,** as in `DTM+137:20271399`.
5. **With `-w`, a lost terminator, if UNT counts the two segments as one.** The lines `LOC+1` and
   `MEA+2'` are read as `LOC+1MEA+2`. If UNT counts both, the file fails.
6. **Segments in the wrong section, where the table is loose.** With only one UNS line,
   `BGM UNS+S CST` passes. With two conditional ones, so does `BGM UNS+D CNT`. With the second in a
   group that repeats, so does `UNS+D CST UNS+S CST`.

These rightly fail, but the report could mislead:

7. **Near a repeat limit, correct segments may be blamed.** In `BGM DTM LOC` and then 15 DTMs, the
   first DTM alone would explain it. The LOC and the last DTM are blamed instead.
8. **A lost CST may go unnamed.** Without line 21 of samples/valid.edi, the error is "FTX is out of
   place after MOA". Guessing at the CST would blame as many segments, so no guess is made.
9. **A file that's wrapped with CR, but ends with one LF, has every error on line 1.** Cut that way
   every 80 columns, samples/errors.edi has its first error at 1:144, and at 2:63 without the LF.
10. **An unescaped apostrophe before UNA and a punctuation mark stops the checking.** With
    `FTX+AAQ+++D'UNA, ROSSO'` in the valid sample, the report has an unusable UNA, and also says that
    UNT and UNZ are missing, though both are there.

## 2027-01-07, at 97f052b
**Two bugs were found.** Both need an unusual table, and neither shows with the sample's as it is.

### Bug 1: a form feed in a table's indent silently moves the entry out of its group
Text that's taken from a PDF often has a form feed at the start of each page's first line. Here one
comes before the two spaces of `TPL C 1`, the last entry of SG4. With GNU sed:

    sed 's/^  TPL/\f  TPL/' samples/cusdec.table > paged.table
    sed "s/^NAD/TPL+X'\n&/; s/UNT+25/UNT+26/" samples/valid.edi > bad.edi
    sed "s/^NAD/TDT+1'TPL+X'TDT+2'TPL+Y'\n&/; s/UNT+25/UNT+29/" samples/valid.edi > good.edi
    tmp/main -q -t paged.table bad.edi good.edi

- **Right answer:** either refuse the table at line 25, as a tab, a vertical tab or a no-break space
  in an indent is, or keep TPL in SG4, under which it's still indented. Then bad.edi, whose TPL has no
  TDT, fails, and good.edi passes, as they do with the sample table (NOTES.md, rules 2 and 4).
- **What it did:** it took the table with no warning, and got both verdicts wrong. It printed
  `bad.edi: valid, 1 declaration`, and `good.edi:8:7: error: TPL is out of place after TDT`.

A stray CR in an indent is taken silently too. In a layout, either of them moved MOA's `currency` out
of its composite, so that samples/valid.edi failed.

### Bug 2: a valid 132 KB message takes six minutes, under a table that isn't the known slow kind

    UNH M 1
    group ITEM C 999
      DTM M 1
      group G1 C 9
        NAD M 1
        DTM C 9
        group G2 C 5
          DTM M 1
          NAD C 5
    UNT M 1

Save that as slow.table, and run:

    python3 - > slow.edi <<'END'
    tags = [{"D": "DTM", "N": "NAD"}[c] for c in ("DND" + "DNNNNN" * 5) * 800]
    head = ["UNB+UNOA:3+A+B+270106:0900+I", "UNH+M+CUSDEC:D:96B:UN"]
    print(*head, *tags, f"UNT+{len(tags) + 2}+M", "UNZ+1+I", sep="'\n", end="'\n")
    END
    tmp/main -q -t slow.table slow.edi

- **Right answer:** `valid`, in seconds. The message is 800 like items, of 33 segments each. README.md
  says that one kind of table is slow, in which two entries with the same tag both have large limits.
  Here only one limit is over 9. A plain Python search found the preferred reading in 12 s.
- **What it did:** it said `valid` after 365 s. With 500 items it took 0.1 s, with 600 it took 21 s,
  and with 999 it took 354 s. With ITEM's limit at 9999, the 800 items took 0.03 s.

Under the same table, 999 items of `DNDDDDDDDDDDNNNNNDDDDDDDDDDNNNN` hadn't finished after 500 s. The
table is made up and highly ambiguous, which NOTES.md allows. I don't know of a customs office's
that's like it.

### What was tried
- **Speed.** About 240,000 runs under random ambiguous tables, mostly of long messages that repeat one
  item until a limit is near. Over 100 took more than 3 s. None crashed, and none that was built to
  fit was refused. A file of 40,000 invalid messages took 4 s.
- **Layouts and syntax together.** 60,000 generated files under 600 layouts got the same verdict as
  a separate model gave. They mixed separators, escapes, six character sets, all four syntax
  versions, decimal marks and dates, and some had two interchanges with different settings.
- **The command line.** Joined and repeated options, names that aren't UTF-8 or that look like
  options, a named pipe that stalls, `-` twice, closed input and output, and 20,000 files in one run.
- **By hand.** Lost, doubled and stray envelope segments, a description that holds an escaped UNT, UNZ
  and UNA, UTF-16, a final Ctrl-Z, malformed formats, and 15 kinds of odd blank in a table.

### For the owner to decide
These are in addition to the ten above. Each was seen in a changed copy of samples/valid.edi.

These pass:

11. **A required value that's only a space,** as in `BGM+ + +9`, or as UNB's sender or UNH's reference.
12. **UTF-8 text in a UNOC interchange,** such as `Café crème`, which the recipient would read as
    `CafÃ© crÃ¨me`. `CAFÉ` fails, since one of its bytes isn't printable in Latin-1.
13. **A thousands separator that can be a decimal mark.** With no UNA, `MOA+38:1,200` is valid, and
    means 1.2.
14. **A minus or a decimal mark in any `n` field,** as in `CST+-1.5+7318.1500`. A layout can't ask for
    digits alone, as an item number or a commodity code would need.
15. **An unescaped apostrophe, if what follows fits the table and UNT counts it,** as in
    `FTX+AAA+++BOLTS 5'MEA'` with a count of 26.
16. **A UNG that names another agency,** such as `XX`, around messages whose agency is `UN`.
17. **A wrong value, if the table was cut short between layouts.** With the sample table cut before
    `layout MOA`, `MOA+38:TWELVE` passes. Nothing says which segments had no layout.

This rightly fails, but the report could mislead:

18. **If UNS+D is mistyped as UNS+S, only the later, correct UNS+S is blamed.**
