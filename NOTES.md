# Notes

## Open questions about the spec
None.

## What must always hold
1. A cable's load is exactly the sum of the demand beneath it, in whole watts.
2. The answer is the same at any thread count.
3. The accepted and reduced chargers, each drawing its granted watts in its hours, never break a
   limit that held, and never make a broken one worse, in any quarter hour.
4. Sites are decided in priority order. A site is accepted in full just if its `watts` are within the
   spare capacity that the earlier ones left. Otherwise it's reduced just if its `min_watts` are.
5. The spare capacity is exact: that many watts fit throughout the site's hours, and one more breaks
   or worsens the limit that's named, at `limit_time`. But without `--plan-around`, a limit that the
   households break at any hour leaves none anywhere.
6. Damaged input, such as a missing quarter hour or a loop of cables, gives an error and no report.
   So does a file that's cut anywhere inside a line. A cut exactly between rows can't be seen.
7. A site that isn't refused is granted at least its `min_watts`, and at most its `watts`.
8. Sites with no `min_watts` column are all or nothing, and their report has no `granted_w`.
9. Each line of README.md's "Slips in the input" comes exactly when its rule says, and only with a
   report. None changes a report or an exit code.

## Other rules
- A charger draws all its granted watts in every quarter hour of its hours, and nothing outside them.
- `min_watts` may be spelled in any way that `watts` may, such as `3700.0`. A cell of spaces is a
  mistake, and isn't empty.
- `00:00-24:00` counts as giving hours, so the demand has to cover it, and gets a warning if it's all
  in UTC. An empty cell doesn't, and nor does `--hours ""`, which means all day too. A range may end
  at `00:00` as well as at `24:00`.
- A written time is on a quarter hour only if its seconds and any fraction are all zeros, so a leap
  second isn't. Its offset may be anything.
- A flag, such as `--by-cable`, may be repeated.
- If the demand misses the hours of several sites, the first in the file is named, before `--hours`.
- With `--hours`, a broken limit that refuses every site keeps the time of its peak over all hours.
- There's one nominal voltage and one allowed drop for the whole network.
- Sums are parallel across quarter hours. One quarter hour's sum isn't split between threads.
- The demand has to be a regular file, not a pipe, and mustn't change while it's read.
- Blank lines after a header are skipped. A spreadsheet's blank row, `,,,`, is skipped in the cables
  and sites, but is a mistake in the demand.
- No two columns in the cables or the sites may share a name, unless it's empty. A name of spaces
  isn't empty, so it's listed among the sites' ignored columns.
- On standard error, a line break or a terminal's control code in a name is escaped, as in `\x0a`, so
  each message is one line. A quote in a name is left as it is.
- The demand's header is one line, so a cable whose name has a line break can't have households.
- Names are matched exactly, including case and spaces. No two cables or two sites share one.
- A load or a drop that's exactly at its limit is allowed.
- A cable's limit also applies to export, with the chargers off.
- If several limits leave the same spare capacity, one of them is named, the same on every run.
- If households break several limits, every row names the first in the tour's order. With
  `--plan-around`, a row that bears on several of them names one of those, the same on every run.
- A peak that comes more than once is given its first time. Times are printed in UTC.
- A report is written in pieces, but only once all the input has been checked and the plan audited.
- `--by-cable` lists each cable before those beneath it, and otherwise in the file's order.
