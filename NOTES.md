# Notes

## What must always hold
1. A cable's load is exactly the sum of the demand beneath it, in whole watts.
2. The answer is the same on every run, and at any thread count.
3. The accepted and reduced chargers, each drawing its granted watts in its hours, never break a
   limit that held, and never make a broken one worse, in any quarter hour.
4. Sites are decided in priority order, against the spare capacity that the earlier ones left. A site
   is accepted in full just if its `watts` are within that. Otherwise it's reduced just if its
   `min_watts` are, and is then granted at least those, and less than its `watts`.
5. The spare capacity is exact: that many watts fit throughout the site's hours, and one more breaks
   or worsens the limit that's named, at `limit_time`. But without `--plan-around`, a limit that the
   households break at any hour leaves none anywhere.
6. Damaged input, such as a missing quarter hour, a loop of cables or a file that's cut anywhere
   inside a line, gives an error and no report. No part of a report is written until all the input
   has been checked and the plan audited.
7. Each line of README.md's "Slips in the input" comes exactly when its rule says, and only with a
   report. None changes a report or an exit code.

## Other rules
Files:
- The demand has to be a regular file, not a pipe.
- Blank lines after a header are skipped. A spreadsheet's blank row, `,,,`, is skipped in the cables
  and sites, but is a mistake in the demand.
- No two columns in the cables or the sites may share a name, unless it's empty. A name of spaces
  isn't empty, so it's listed among the sites' ignored columns.
- Names are matched exactly, including case and spaces. No two cables or two sites share one.
- The demand's header is one line, so a cable whose name has a line break can't have households.
- `min_watts` may be spelled in any way that `watts` may, such as `3700.0`. A cell of spaces is a
  mistake, and isn't empty.

Hours:
- `00:00-24:00` counts as giving hours, so the demand has to cover it, and gets a warning if it's all
  in UTC. An empty cell doesn't, and nor does `--hours ""`, which means all day too. A range may end
  at `00:00` as well as at `24:00`.
- A written time is on a quarter hour only if its seconds and any fraction are all zeros, so a leap
  second isn't. Its offset may be anything.
- If the demand misses the hours of several sites, the first in the file is named, before `--hours`.

Limits:
- There's one nominal voltage and one allowed drop for the whole network.
- A load or a drop that's exactly at its limit is allowed.
- A cable's limit also applies to export, with the chargers off.
- If several limits leave the same spare capacity, the one that's met first on the way from the
  substation to the site is named, and a load before a voltage. `Room.is_tighter_than` has the order.
- If households break several limits, every row names the first in the tour's order. With
  `--plan-around`, a row that bears on several of them names one of those.

Options and output:
- A flag, such as `--by-cable`, may be repeated.
- `--by-cable` lists each cable before those beneath it, and otherwise in the file's order.
- A peak that comes more than once is given its first time. Times are printed in UTC.
- On standard error, a line break or a terminal's control code in a name is escaped, as in `\x0a`, so
  each message is one line. A quote in a name is left as it is.
