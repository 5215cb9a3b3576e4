# Chargers on a Crowded Grid

`chargers` tests proposed car chargers against a year of cable loads. It accepts sites in priority
order while every limit holds, and reports each site's spare capacity and limiting cable.

    $ stet build -o tmp/chargers
    $ tmp/chargers example/cables.csv example/demand.csv example/sites.csv
    site,cable,watts,decision,spare_w,limiting_cable,limit,limit_time
    surgery,elm-close,22000,accepted,24800,elm-close,load,2026-01-15T17:45:00Z
    flats,elm-close,7400,refused,2800,elm-close,load,2026-01-15T17:45:00Z
    farm-shop,farm-lane,22000,refused,7925,farm-lane,voltage,2026-01-15T18:00:00Z
    station,station-road,50000,accepted,59200,transformer,load,2026-01-15T18:00:00Z
    library,high-street,11000,refused,9200,transformer,load,2026-01-15T18:00:00Z
    chargers: accepted 2 of 5 sites, against 4 quarter hours from 2026-01-15T17:30:00Z

`spare_w` is the most that the site could have drawn when its turn came, with every earlier accepted
charger on. The last three columns say which limit one more watt would break, and in which quarter
hour. The limit is a cable's `load`, or the `voltage` at its far end, which may be in another street.
The last line goes to standard error.

If the households break a limit by themselves, by load, voltage or `export`, no site is accepted,
and each such limit is listed on standard error.

| Option | Meaning |
|-|-|
| `--by-cable` | Report on each cable instead: the households' peak load and drop, the accepted chargers beneath it, and the room that's left at its far end |
| `--volts V` | The nominal voltage, 400 by default |
| `--max-drop PERCENT` | The greatest voltage drop from the substation, 6 by default |
| `--threads N` | Use at most N threads, and not every core |

It exits with 0 if it made a report, 1 for a mistake in a file, 2 for a bad option or a file that
can't be read, and 3 if the report couldn't be written.

## Input
The three files are CSV with a header, as in example/. Households and sites are at the far end of
the cable that they name.

- **Cables** have `cable`, `parent`, `limit_w` and `milliohms`. One with no parent starts at the
  substation. P watts through R ohms lose P × R ÷ V volts, so give one conductor's resistance for
  balanced three-phase at 400 V, or the resistance out and back for single-phase at 230 V.
- **Demand** has `time`, and then a column for each household, headed by its cable's name. Names may
  repeat. Each row is 15 minutes after the last, with an RFC 3339 time and whole watts, which are
  negative for export.
- **Sites** have `site`, `cable`, `watts` and `priority`. The lowest priority goes first, and ties go
  in the file's order.

To keep the arithmetic exact, a limit, a site and a quarter hour's demand plus export can each be at
most 2 GW, and a path from the substation at most 2,000 ohms.

## How it works
An Euler tour numbers the cables so that each branch is one range (src/network.stet). A load is then
the difference of two prefix sums, and the drops are a second prefix sum.

- Threads take separate parts of the demand file (src/demand.stet), and parse 64 bytes at a time
  (src/short_cells.stet). A row with many long numbers goes to a slower parser (src/cells.stet), and
  one with quotes or a mistake to the CSV reader.
- Rows are gathered into blocks of 16 quarter hours (src/block.stet), which are summed at once in
  vector lanes (src/tally.stet).
- A cable that feeds just one household needs no sum of its own (src/layout.stet), and its drop is
  only worked out when it could be a new peak.
- Only each cable's peaks are kept, so a site costs one walk along its path (src/grid.stet).

bench/town.stet makes a town of 50,600 cables, 40,000 households and 10,000 sites, whose year is
5.5 GB of CSV. From the page cache, either report takes about:

| | With AVX-512 | With AVX2 | Memory |
|-|-|-|-|
| Four cores | 0.5 s | 0.8 s | 21 MB |
| One thread | 1.5 s | 2.5 s | 14 MB |

On one thread, 0.7 s of that is the system's, to read the file.

## What's proved, checked and tested
**Proved:**
- Three steps in finding a peak load: the running sums over a block's households are exact, the test
  for a new peak load or export never misses one, and noting a block's loads leaves exactly the
  greatest so far. That these add up to each cable's peak is only tested.
- Every site is decided once, in priority order, and is accepted just if its watts are within the
  spare capacity that was worked out for it.

**Checked on every run:** before any acceptance is printed, a separate audit adds all the accepted
chargers to the households' peaks, and tests every cable's load and voltage. The audit is proved to
answer correctly for the tour and the peaks that it's given.

**Only tested,** mostly against a plain model that follows parents and sums every quarter hour:
- that a cable's peak load is exactly the greatest sum of the demand in its range of the tour. This
  is a tested claim, on `Sweep.sum_block`
- that a cable's range holds exactly the cables beneath it
- reading the files, turning rows into a block's columns, refusing damaged input, and writing the
  report
- the households' voltage drops and export peaks, and the times of all peaks
- that the spare capacity is exact, so that a site that fits is never refused, and that ties in
  priority keep the file's order
- that the thread count changes nothing. test/year.py runs a whole year at six counts, and compares
  the results with sums made in Python.
