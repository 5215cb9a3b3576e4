# Notes

## Open questions about the spec
- **Should a file have to end with a line break?** CSV doesn't ask for one, so today it needn't. But
  then a file that's cut inside its last number looks whole. A last reading of 5600 that's cut to 56
  is believed, and a site that doesn't fit may be accepted with no warning. The same goes for the
  last resistance or priority. Asking for the line break would catch that, but refuse good files too.
- **Should less than a year of demand be refused?** Today any number of quarter hours from one up is
  taken, and the summary says how many. So a file that's cut between rows, and lacks the winter's
  peak, still gives a report.
- **Should a limit that households already break stop sites on other streets?** The spec accepts a
  site "only if every limit still holds", so today it does: one broken limit anywhere refuses every
  site, and is named. To plan around a known overload, set that cable's limit to its peak.
- **When does a charger draw power?** The spec gives no charging pattern. Every accepted charger is
  taken to draw its full rating in every quarter hour, which is the safe reading.
- **Is voltage drop one of the limits?** It's taken to be. There's one nominal voltage and one
  allowed drop for the whole network. A voltage rise from exported power isn't limited.
- **What is parallel about the prefix sums?** Quarter hours are independent, so many are summed at
  once, in vector lanes and on threads. One quarter hour's sum isn't split between threads.

## What must always hold
1. A cable's load is exactly the sum of the demand beneath it, in whole watts.
2. The answer is the same at any thread count.
3. The accepted chargers, all on together, never overload a cable or take the voltage too low, in
   any quarter hour.
4. Sites are decided in priority order, and a site that fits beside the earlier ones is never refused.
5. The spare capacity is exact: that many watts fit, and one more breaks the limit that's named.
6. Damaged input, such as a missing quarter hour or a loop of cables, gives an error and no report.
   The exception is a file that's cut short and still valid, as in the first two questions.

## Other rules
- The demand has to be a regular file, not a pipe, and mustn't change while it's read.
- Blank lines after a header are skipped. A spreadsheet's blank row, `,,,`, is skipped in the cables
  and sites, but is a mistake in the demand.
- Extra columns in the cables and sites are ignored, but no two columns there may share a name.
- The demand's header is one line, so a cable whose name has a line break can't have households.
- Names are matched exactly, including case and spaces. No two cables or two sites share one.
- A load or a drop that's exactly at its limit is allowed.
- A cable's limit also applies to export, with the chargers off.
- If several limits leave the same spare capacity, one of them is named, the same on every run.
- If households break several limits, every row names the first in the tour's order.
- A peak that comes more than once is given its first time. Times are printed in UTC.
- A report is written in pieces, but only once all the input has been checked and the plan audited.
- `--by-cable` lists each cable before those beneath it, and otherwise in the file's order.
