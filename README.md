# cusdec

Checks UN/EDIFACT D.96B CUSDEC customs declarations before you submit them: their ISO 9735 syntax,
their segment groups, and their closing counts and references. It prints each declaration's
structure, and says where each error is. Code lists, national rules and security are left out.

    stet build
    tmp/main --table samples/cusdec.table samples/valid.edi
    tmp/main --table samples/cusdec.table --quiet samples/errors.edi

Name any number of files, or `-` for standard input. `--quiet` leaves out the structure. The exit
code is 0 if every file is valid, 1 if any has an error, and 2 if a file or the table couldn't be
used, or the report couldn't be written. Everything in samples/ is made up, **including the table**.

## The report
Each segment is under its groups, with its number in the message and a `!` if it has an error.
`SG30[2]` is the second SG30. Values are in quotes, with their escapes undone. Spaces divide
elements, and colons divide components.

                 SG30[2]
          7        CST "2" "82041100"
                   SG33[1]
    !     8          MOA "38":"640.50"

Each error then follows, with its line and column, and the file's verdict comes last.

    samples/errors.edi:8:1: error: SG30[2] is missing its required segment FTX before this segment
      in interchange "IC1002" > message "DEC2" > SG30[2] > SG33[1], segment 8

## The table
List the segments in order, each with `M` (required) or `C` (conditional) and a repeat limit. For a
group, write `group` and a name in place of the tag, and indent its entries with spaces.

    UNH M 1
    BGM M 1
    group SG1 C 99   # a comment
      RFF M 1
      DTM C 1
    DTM C 5
    UNT M 1

The table starts with `UNH M 1` and ends with `UNT M 1`. Each group has a name of its own, and
starts with a segment that's `M 1`. A tag may be in any number of places.

## What's proved
- **Escaped text is never split.** If a segment's values are written with their separators and
  release characters escaped, that segment ends at its own terminator, and exactly those values are
  read back, in the same elements and components. This holds for any distinct separators. Choosing
  them from UNA, stepping from one segment to the next, and picking out tags are only tested.
- **A wrong closing count or reference never passes.** A file is only found valid if each UNT, UNE
  and UNZ that was read has its own header, repeats that header's reference, and gives the true
  number of segments, messages or groups. Trailers that all do so get no such error. Turning that
  verdict into the report and the exit code is only tested.

## What's only tested
- **Each segment's group,** and the table's order, required entries and limits. They're compared with
  a plain backtracking model, on generated tables and messages.
- **The nesting of envelopes,** and so that no trailer is missing. It's compared with a model, and a
  sample is cut short at every byte.
- Reading the table, character sets, the layouts of service segments, and recovery after errors.
- That a damaged file doesn't crash the program. Indexes and sums are also checked at run time.
- A message of 999,999 segments, which takes a few seconds and about 250 MB.
