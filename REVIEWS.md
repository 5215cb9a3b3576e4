# Reviews

## 2027-01-08, of 49b971e
**No bug was found.**

### What was tried
- About 26,000 random networks, against a new model that tests every limit in every quarter hour.
  They mixed minimums, hours, clock changes, ties, export, broken limits, `--plan-around`, quoting,
  CRLF and byte-order marks. Both reports agreed with it, and the site report didn't change with the
  number of threads.
- About 73,000 rows of demand, over half of them damaged. Each was read exactly, or refused with its
  line.
- Odd names, numbers, times, hours and options, and the edges of `min_watts`, 2 GW, 2,000 ohms and
  the calendar. Also files that were empty, doubled, swapped, linked or piped, a report fed back in,
  and a full disk. Nothing panicked.
- Demand that's changed during a run. Cutting or touching it gives no report, though a cut is
  reported as a short row, with exit code 1. Renaming another file over it, or removing it, gives the
  old file's report.
- The bench town's year took 0.8 to 3 s on four cores, and a chain of 50,000 cables took 3 s. A
  million sites took 4 s, or about 50 s and 1.3 GB if their hours divide the day into 96 periods.
  That's 25 sites for each home, so it isn't counted as a bug.

### For the owner to decide
README.md or NOTES.md gives each of these rules, but they could hurt a user. The worst is first. The
first three examples, and the last, have one cable with a limit of 10,000 W.

1. **Demand that's written in UTC moves a site's hours in summer.** A home draws 9,000 W from 23:00
   to midnight, British Summer Time, and 1,000 W otherwise. A site asks for 7,400 W in `23:00-06:00`.
   With times written as `23:00:00+01:00`, it's refused. With the same moments written as
   `22:00:00+00:00`, it's accepted, though a charger on the local clock would take the cable to
   16,400 W. Nothing warns of this, and the examples are in UTC. Should a time zone be an option?
2. **A cut between rows can lose the peak.** 37,000 rows with a late peak of 9,000 W refuse a site of
   7,400 W. Their first 35,100 accept it with no warning, and only the summary's count shows the cut.
   Their first 30,000 accept it with the warning, and still exit with 0. Should the user be able to
   say what span to expect?
3. **A misspelled optional column is ignored in silence.** Under `Hours`, a night site is judged all
   day, and is refused for a peak at 18:00. Under `min_watt`, `Min_Watts` or ` min_watts`, a site with
   9,600 W to spare and a minimum of 1,000 or 3,700 is refused. No limit is broken, but the only sign
   is a column that the report lacks. Should ignored columns be listed on standard error?
4. **Voltage rise isn't limited.** 40,000 W of export through 500 milliohms raises 400 V by 50 V, and
   no limit is reported as broken. Chargers can't make that worse, but a planner might take the
   silence to mean that the street's voltage is sound.
5. **Grants are rounded down, where the ticket says to the nearest kilowatt.** A spare of 9,600 W
   gives 9,000. The ticket's 10,000 would overload the cable, so this review agrees with the program.
   It's still the open question in NOTES.md.
