# Reviews

The owner has since settled every question below, and README.md gives the answers.

## 2027-01-08, of 49b971e
**No bug was found.**

### What was tried
- About 26,000 random networks, against a new model that tests every limit in every quarter hour.
  They mixed minimums, hours, clock changes, ties, export, broken limits, `--plan-around`, quoting,
  CRLF and byte-order marks. Both reports agreed with it, and the site report didn't change with the
  number of threads.
- About 73,000 rows of demand, over half of them damaged. Each was read exactly, or refused with its
  line.
- Odd names, numbers, times, hours and options, and the edges of `min_watts`, 2 GW, 2,000 ohms and
  the calendar. Also files that were empty, doubled, swapped, linked or piped, a report fed back in,
  and a full disk. Nothing panicked.
- Demand that's changed during a run. Cutting or touching it gives no report, though a cut is
  reported as a short row, with exit code 1. Renaming another file over it, or removing it, gives the
  old file's report.
- The bench town's year took 0.8 to 3 s on four cores, and a chain of 50,000 cables took 3 s. A
  million sites took 4 s, or about 50 s and 1.3 GB if their hours divide the day into 96 periods.
  That's 25 sites for each home, so it isn't counted as a bug.

### For the owner to decide
README.md or NOTES.md gives each of these rules, but they could hurt a user. The worst is first. The
first three examples, and the last, have one cable with a limit of 10,000 W.

1. **Demand that's written in UTC moves a site's hours in summer.** A home draws 9,000 W from 23:00
   to midnight, British Summer Time, and 1,000 W otherwise. A site asks for 7,400 W in `23:00-06:00`.
   With times written as `23:00:00+01:00`, it's refused. With the same moments written as
   `22:00:00+00:00`, it's accepted, though a charger on the local clock would take the cable to
   16,400 W. Nothing warns of this, and the examples are in UTC. Should a time zone be an option?
2. **A cut between rows can lose the peak.** 37,000 rows with a late peak of 9,000 W refuse a site of
   7,400 W. Their first 35,100 accept it with no warning, and only the summary's count shows the cut.
   Their first 30,000 accept it with the warning, and still exit with 0. Should the user be able to
   say what span to expect?
3. **A misspelled optional column is ignored in silence.** Under `Hours`, a night site is judged all
   day, and is refused for a peak at 18:00. Under `min_watt`, `Min_Watts` or ` min_watts`, a site with
   9,600 W to spare and a minimum of 1,000 or 3,700 is refused. No limit is broken, but the only sign
   is a column that the report lacks. Should ignored columns be listed on standard error?
4. **Voltage rise isn't limited.** 40,000 W of export through 500 milliohms raises 400 V by 50 V, and
   no limit is reported as broken. Chargers can't make that worse, but a planner might take the
   silence to mean that the street's voltage is sound.
5. **Grants are rounded down, where the ticket says to the nearest kilowatt.** A spare of 9,600 W
   gives 9,000. The ticket's 10,000 would overload the cable, so this review agrees with the program.
   It's still the open question in NOTES.md.

## 2027-01-08, of 62a966b
**No bug was found.** This review looked where the one above didn't.

### What was tried
- About 19,000 wide networks, of up to 1,500 households, against another new model, each in the usual
  build and in one with `--no-avx512`. About 1,900 more went through the program that `stet release`
  makes. One file mixed rows for all three parsers, with readings at the edges of 16 bits and of four,
  seven and nine digits. Times were in zones with odd offsets, a half-hour clock change or a skipped
  day. Both reports agreed with the model, times included, on one to four threads.
- About 19,000 wide demand files with up to three small edits, in all three builds. Each was read
  exactly, or refused at its first bad line.
- What other programs write: bare CRs, UTF-16, `NA` and `null`, exponents, thousands marks, unnamed
  columns and Postgres's times. Also closed standard streams, a FIFO with no writer, and too few
  file descriptors. Nothing was misread, and nothing panicked or hung.
- Other shapes, on four cores. A million households with long quoted names took 2 to 4 s for a day, and
  a century of three households took 0.1 s. 10,000 sites with their own hours, on a feeder 2,000
  cables deep, took 8 s. Demand that rises all year was no slower than any other.
- Not tried: arm64, and x86-64 without AVX2.

### For the owner to decide
None of these breaks a written rule, but each could hurt a user. The worst is first. The examples
have a whole year of demand, and a street with a limit of 10,000 W. Each exits with 0 and no warning.

1. **A household that's missing from the demand counts as drawing nothing.** Two homes on their own
   cables draw 4,000 W each, so a site of 5,000 W is refused. Leave out one home's column, as an export
   might for a home with no smart meter, and it's accepted, which would take the street to 13,000 W.
   Should the summary count the households, and the end cables that have none?
2. **A parent that's left blank takes a branch off its street.** With both columns there, but one
   home's `parent` empty, the same site is accepted, since that cable now starts at the substation.
   Should the summary say how many cables start there?
3. **A row's time is taken as the start of its quarter hour, and README.md doesn't say so.** Meters
   often give the end. A home draws 9,000 W from 05:45 to 06:00, and 1,000 W otherwise. A site of
   7,400 W in `23:00-06:00` is refused if that row says 05:45, but accepted if it says 06:00, and would
   take the street to 16,400 W. It only matters with hours. Should README.md say which is meant?
4. **Export counts as room, even beyond a cable's limit.** With a generator that exports 8,000 W all
   year, a site of 18,000 W is accepted. That's exact for the demand that's given, but the street is
   overloaded whenever the generator stops. Should the chargers have to fit without any export?
5. **A second `--hours` replaces the first.** With a peak of 9,000 W at 00:30 and 1,000 W otherwise,
   `--by-cable --hours "23:30-06:00 10:00-15:00"` shows 1,000 W to spare. With
   `--hours 23:30-06:00 --hours 10:00-15:00` it shows 9,000 W. Should a repeat be refused?
6. **A name that's a formula is printed as it is.** A site called `=1+1` starts its row that way, so a
   spreadsheet would run it. That matters if applicants name their own sites.
7. **Memory can be large.** 200,000 households take 85 MB, but 5 GB if their sites' hours make 96
   periods, and 9 GB if one of them also draws 40,000 W throughout. With `--threads 1`, that's 2.4 GB
   and about as fast. And if the bench town's demand is given in the place of the cables or the sites,
   all 5.5 GB is loaded before its header is refused. (That one exits with 1.)
