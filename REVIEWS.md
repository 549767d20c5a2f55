# Reviews

## 2027-01-06, at 67e4597
**No bug was found in the program.**

### What was tried
- **Wrapping.** 6,000 files, most of them damaged, were cut at random with LF, CR and CRLF, down to
  one byte a line. They included UTF-8 and level B. Each got its joined form's report, with each error
  at its character. Another 4,000, with breaks only between segments, got the same report with `-w`
  as without. The wrapped valid sample fails wherever it's cut short.
- **Groups.** About 27,000 generated messages, with lost, moved, doubled and over-limit segments,
  went through the sample table and a larger one like D.96B's, written from memory. A separate search
  of every reading agreed on the number of segments blamed in all but 8 (see 7 below).
- **Odd input.** 6,000 damaged tables, odd blanks and line ends in a table, huge counts and limits, an
  interchange twice and inside another, text that looks like UNA or UNB, random bytes, a link, a
  folder, a full disk, and the report piped back in. Nothing crashed.
- **Size.** A million segments take 1 to 2 s, wrapped or not, and 6 s with a stray segment under the
  larger table. A valid 43 MB message took 340 MB, where README.md said under 300. The slow kind of
  table that README.md names wasn't reproduced, by hand or in 1,500 random ambiguous tables.

### For the owner to decide
Each was seen, and README.md or NOTES.md allows it. The table is the sample's, unless one is given.

These pass:
1. **A wrong CNT total,** such as `CNT+5:77` after two goods items.
2. **The same declaration twice,** if the copies are in two files of one run, in two functional groups
   of one interchange, or in two interchanges whose sender `É` is in Latin-1 and then in UTF-8.
3. **Text that should have been escaped.** `FTX+AAA+++Keep: dry` is read as two components, and
   `Keep? dry` passes although its question mark is taken for a release character.
4. **A date that doesn't exist, if its form is missing or unknown,** as in `DTM+137:20271399`.
5. **With `-w`, a lost terminator, if UNT counts the two segments as one.** The lines `LOC+1` and
   `MEA+2'` are read as `LOC+1MEA+2`. If UNT counts both, the file fails.
6. **Segments in the wrong section, where the table is loose.** With only one UNS line,
   `BGM UNS+S CST` passes. With two conditional ones, so does `BGM UNS+D CNT`. With the second in a
   group that repeats, so does `UNS+D CST UNS+S CST`.

These rightly fail, but the report could mislead:

7. **Near a repeat limit, correct segments may be blamed.** In `BGM DTM LOC` and then 15 DTMs, the
   first DTM alone would explain it. The LOC and the last DTM are blamed instead.
8. **A lost CST may go unnamed.** Without line 21 of samples/valid.edi, the error is "FTX is out of
   place after MOA". Guessing at the CST would blame as many segments, so no guess is made.
9. **A file that's wrapped with CR, but ends with one LF, has every error on line 1.** Cut that way
   every 80 columns, samples/errors.edi has its first error at 1:144, and at 2:63 without the LF.
10. **An unescaped apostrophe before UNA and a punctuation mark stops the checking.** With
    `FTX+AAQ+++D'UNA, ROSSO'` in the valid sample, the report has an unusable UNA, and also says that
    UNT and UNZ are missing, though both are there.
