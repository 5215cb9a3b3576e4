# Chargers on a Crowded Grid

`chargers` tells a planner which proposed car chargers a power network can take. You give it the
network's cables, a year of household demand and the proposed sites. It accepts sites in priority
order, so long as no cable is overloaded and no voltage drops too far. For each site, it reports how
much capacity was spare and which cable set that limit.

## Running it
The command reads three CSV files. There's a small set of them in example/.

The **cables** form a tree. Each has a parent, a limit in watts and a resistance. The one with no
parent starts at the substation.

    $ cat example/cables.csv
    cable,parent,limit_w,milliohms
    transformer,,120000,8
    high-street,transformer,90000,25
    elm-close,high-street,35000,60
    farm-lane,high-street,50000,310
    station-road,transformer,80000,30

The **demand** has a row for each quarter hour, and a column of watts for each household. A column is
headed by the cable that its household is on, so here two homes share elm-close. A negative number is
power that a home exports.

    $ cat example/demand.csv
    time,high-street,elm-close,elm-close,farm-lane,station-road,station-road
    2026-01-15T17:30:00Z,4100,2600,1900,9200,3100,-400
    2026-01-15T17:45:00Z,5200,6400,3800,11800,2900,700
    2026-01-15T18:00:00Z,6900,3100,2700,16500,7400,2200
    2026-01-15T18:15:00Z,4800,2900,4100,12300,8100,5600

The **sites** are the proposed chargers. Each asks for some watts on a cable, and the lowest priority
number goes first.

    $ cat example/sites.csv
    site,cable,watts,priority
    surgery,elm-close,22000,1
    flats,elm-close,7400,2
    farm-shop,farm-lane,22000,2
    station,station-road,50000,3
    library,high-street,11000,4

Build the command from the top of the project, and give it the three files in that order:

    $ stet build -o tmp/chargers
    $ tmp/chargers example/cables.csv example/demand.csv example/sites.csv
    site,cable,watts,decision,spare_w,limiting_cable,limit,limit_time
    surgery,elm-close,22000,accepted,24800,elm-close,load,2026-01-15T17:45:00Z
    flats,elm-close,7400,refused,2800,elm-close,load,2026-01-15T17:45:00Z
    farm-shop,farm-lane,22000,refused,7925,farm-lane,voltage,2026-01-15T18:00:00Z
    station,station-road,50000,accepted,59200,transformer,load,2026-01-15T18:00:00Z
    library,high-street,11000,refused,9200,transformer,load,2026-01-15T18:00:00Z
    chargers: warning: the demand covers less than a year, so it may miss the peak
    chargers: accepted 2 of 5 sites, against 4 quarter hours from 2026-01-15T17:30:00Z

The surgery fits, but it leaves only 2,800 W on elm-close, so the flats are refused. The farm shop is
refused because the voltage at the end of farm-lane would drop too far.

`spare_w` is the most that the site could have drawn when its turn came, with every earlier accepted
charger counted. The last three columns say which limit one more watt would break, and in which
quarter hour. The limit is a cable's `load`, or the `voltage` at its far end, which may be in another
street. The report goes to standard output, and the last two lines go to standard error.

## What is proved and what is only tested
The sums and the planning are proved, so these rules hold for any network, and not just for those
that were tried:

- A cable's peak load is exactly the greatest sum of the demand beneath it in any quarter hour, in
  whole watts, however many threads share the work.
- The accepted chargers never overload a cable or take a voltage too low, in any quarter hour. If the
  households already break a limit, the chargers don't make it worse.
- Every site is decided once, in priority order. It's accepted in full exactly when it fits in the
  spare capacity that the earlier sites left.
- The spare capacity is exact. That many watts fit, and one more breaks or worsens the limit that's
  named. The exception is that, by default, nothing is spare anywhere if the households break a limit
  by themselves.

A separate audit also checks the accepted chargers against every limit, on every run.

Reading the files, passing each step's answer to the next and writing the report are only tested. So
each proof holds for the input that its step is given, and "any quarter hour" means those in your
demand file. No proof says that a run will give an answer, and not an error or a panic.
[The last section](#the-proofs-and-tests-in-detail) has the full lists.

## Reference

### The input files
The three files are CSV with a header, as in example/. Households and sites are at the far end of
the cable that they name.

Each file has to end with a line break, LF or CRLF. One that doesn't may have been cut short, so it's
refused, and the message names its last line. A cut exactly between rows can't be seen.

- **Cables** have `cable`, `parent`, `limit_w` and `milliohms`. One with no parent starts at the
  substation. P watts through R ohms lose P × R ÷ V volts, so give one conductor's resistance for
  balanced three-phase at 400 V, or the resistance out and back for single-phase at 230 V.
- **Demand** has `time`, and then a column for each household, headed by its cable's name. Names may
  repeat. Each row is 15 minutes after the last, with an RFC 3339 time and whole watts, which are
  negative for export. A row's time is the start of its quarter hour, so if a meter gives the end,
  move its times back by 15 minutes.
- **Sites** have `site`, `cable`, `watts`, `priority`, and perhaps `hours` and `min_watts`. The
  lowest priority goes first, and ties go in the file's order.

To keep the arithmetic exact, a limit, a site and a quarter hour's demand plus export can each be at
most 2 GW, and a path from the substation at most 2,000 ohms.

### Options and exit codes
| Option | Meaning |
|-|-|
| `--by-cable` | Report on each cable instead: the households' peak load and drop, the most that the accepted chargers beneath it draw at once, and the room that's left at its far end |
| `--hours RANGES` | Confine `--by-cable` to these hours, to show where a site with them would fit. It changes no decision |
| `--plan-around` | Let a limit that the households break stop only the sites that would make it worse |
| `--volts V` | The nominal voltage, 400 by default |
| `--max-drop PERCENT` | The greatest voltage drop from the substation, 6 by default. Voltage rise, as from export, isn't limited |
| `--threads N` | Use at most N threads, and not every core |

An option that takes a value is refused if it's given twice, even with the same value. Several ranges
go in one, as in `--hours "23:30-06:00 10:00-15:00"`.

The command exits with 0 if it made a report, 1 for a mistake in a file or hours that the demand
doesn't cover, 2 for a bad option or a file that can't be read, and 3 if the report couldn't be
written.

### Reading a report with care
- If the demand has fewer than 35,040 quarter hours, a warning says that it covers less than a year.
  That doesn't change the exit code.
- Export counts as room. Under a limit of 10,000 W, a generator that always exports 8,000 W leaves
  18,000 W to spare, though that would overload the cable if it stopped.
- A report prints names exactly, even one such as `=1+1`, which a spreadsheet would run as a formula.

### Limits that the households break
If the households break a limit by themselves, by load, voltage or `export`, no site is accepted,
and each such limit is listed on standard error.

With `--plan-around` they're still listed, but each stops only the sites that would make it worse. A
site *bears on* the load of each cable on its path from the substation, and on the voltage at each
cable whose path shares some resistance with its own. It never bears on an export limit. A site that
bears on a broken limit is refused, with `spare_w` 0, and its row names such a limit. Any other site
is decided as usual, against the limits that it bears on.

### Hours
The sites may have a column `hours`. A site draws all its granted watts in its hours, every day, and
nothing outside them. An empty cell means all day. Here the flats fit, since they wait for the surgery:

    $ cat example/sites-with-hours.csv
    site,cable,watts,priority,hours
    surgery,elm-close,22000,1,17:30-18:00
    flats,elm-close,7400,2,18:00-18:30
    farm-shop,farm-lane,22000,2,
    station,station-road,50000,3,
    library,high-street,11000,4,17:30-17:45 18:15-18:30
    $ tmp/chargers example/cables.csv example/demand.csv example/sites-with-hours.csv
    site,cable,watts,decision,spare_w,limiting_cable,limit,limit_time,hours
    surgery,elm-close,22000,accepted,24800,elm-close,load,2026-01-15T17:45:00Z,17:30-18:00
    flats,elm-close,7400,accepted,28000,elm-close,load,2026-01-15T18:15:00Z,18:00-18:30
    farm-shop,farm-lane,22000,refused,9330,farm-lane,voltage,2026-01-15T18:00:00Z,
    station,station-road,50000,accepted,66300,station-road,load,2026-01-15T18:15:00Z,
    library,high-street,11000,accepted,24800,transformer,load,2026-01-15T18:15:00Z,17:30-17:45 18:15-18:30
    chargers: warning: the demand's times are all in UTC, so hours are taken as UTC too
    chargers: warning: the demand covers less than a year, so it may miss the peak
    chargers: accepted 4 of 5 sites, against 4 quarter hours from 2026-01-15T17:30:00Z

- Hours are ranges with one space between them, as in `23:30-06:00 10:00-15:00`. A range is on
  quarter hours, and includes its start but not its end, which have to differ. It may cross midnight
  or overlap another. Only an end may be `24:00`.
- They follow the local clock: a row of the demand is in them if its time of day is, as written in
  that row. So when the clocks go back, both rows at 01:00 count.
- Each quarter hour in them has to appear in the demand on some day. If any hours are given, every
  row's written time has to be exactly on a quarter hour.
- `spare_w` is the most that the site could draw throughout its hours. `limit_time` is the first
  quarter hour within them in which the named load or drop is greatest, earlier acceptances included.
- By default, a limit that the households break at any hour refuses every site. With
  `--plan-around`, a site bears on limits only in its own hours, so an evening overload doesn't stop
  a night site.

### Smaller connections
The sites may have a column `min_watts`: the least that's of use to the site, as a whole number from
1 to its `watts`. An empty cell means all or nothing. A site that doesn't fit in full, but has room
for its minimum, is `reduced`:

    $ cat example/sites-with-minimums.csv
    site,cable,watts,priority,min_watts
    surgery,elm-close,22000,1,
    flats,elm-close,7400,2,1400
    farm-shop,farm-lane,22000,2,7400
    station,station-road,50000,3,50000
    library,high-street,11000,4,3700
    $ tmp/chargers example/cables.csv example/demand.csv example/sites-with-minimums.csv
    site,cable,watts,decision,spare_w,limiting_cable,limit,limit_time,granted_w
    surgery,elm-close,22000,accepted,24800,elm-close,load,2026-01-15T17:45:00Z,22000
    flats,elm-close,7400,reduced,2800,elm-close,load,2026-01-15T17:45:00Z,2000
    farm-shop,farm-lane,22000,reduced,7733,farm-lane,voltage,2026-01-15T18:00:00Z,7400
    station,station-road,50000,refused,14300,farm-lane,voltage,2026-01-15T18:00:00Z,0
    library,high-street,11000,refused,3466,farm-lane,voltage,2026-01-15T18:00:00Z,0
    chargers: warning: the demand covers less than a year, so it may miss the peak
    chargers: accepted 3 of 5 sites (2 reduced), against 4 quarter hours from 2026-01-15T17:30:00Z

- A reduced site is granted its `spare_w` rounded down to a whole kilowatt, or its `min_watts` if
  that's more. It's never rounded up: 3,000 W for the flats would overload elm-close.
- It draws its granted watts in its hours, and counts as accepted for later sites, `--by-cable` and
  the summary. So it may take a later site's room, as the farm shop takes the station's here.
- With the column, the report ends with `granted_w`, after any `hours`. `watts` is what was asked for.
- Without the column, every site is all or nothing, and the report has no `granted_w`.

### Slips in the input
Some input is allowed, but gives a wrong plan if it was a slip. With either report, standard error
then starts with these lines. Each comes once at most, and none changes the report or the exit code.

    chargers: warning: the demand has no column for 1 end cable: "two"
    chargers: warning: the demand's times are all in UTC, so hours are taken as UTC too
    chargers: 2 cables start at the substation: "street", "two"
    chargers: warning: ignoring 2 columns of the sites: "Hours", "notes"

- **A missing household** counts as drawing nothing. So the first line names each *end cable*, one
  with no cable beneath it, that has no column in the demand, whether or not a site is on it. If it
  really has no demand, give it a column of zeros. A missing home can't be seen on a cable that has
  another column, or a cable beneath it.
- **Local hours need demand that's written in local time.** The second line comes if a site or
  `--hours` gives any hours, and every row's offset is zero, however it's spelled. One row with
  another offset, anywhere in the file, means no warning.
- **A blank parent** takes a branch off its street. So if more than one cable has no parent, the third
  line names them. That's often right, so it isn't called a warning.
- **A misspelled column** is ignored, so `Hours` leaves every site on all day. The last line names the
  sites' ignored columns as they're written, in the header's order, apart from any whose name is
  empty. Extra columns in the cables are ignored in silence.

Cables are in `--by-cable`'s order. A list names the first ten, and then ends as in `and 390 more`.

## How it works
An Euler tour numbers the cables so that each branch is one range (src/network.stet). A load is then
the difference of two prefix sums, and the drops are a second prefix sum.

- Threads take separate parts of the demand file (src/demand.stet), and parse 64 bytes at a time
  (src/short_cells.stet). A row whose numbers are all quoted, or often long, goes to a slower parser
  (src/cells.stet). One that neither can read, as when only some numbers are quoted, goes to the CSV
  reader, which takes about 20 times as long.
- Rows are gathered into blocks of 16 quarter hours (src/block.stet), turned into columns
  (src/squares.stet), and summed at once in vector lanes (src/tally.stet). So sums are parallel
  across quarter hours, and one quarter hour's sum isn't split between threads.
- A cable that feeds just one household needs no sum of its own (src/layout.stet), and its drop is
  only worked out when it could be a new peak.
- The day is divided into *periods*, within which no site turns on or off (src/hours.stet). With no
  hours there's one, and at most there are 96. A thread sums each period's rows separately.
- Only each cable's peaks in each period are kept, so a site costs a walk along its path
  (src/grid.stet) for each period in its hours (src/timetable.stet).

bench/town.stet makes a town of 50,600 cables, 40,000 households and 10,000 sites, whose year is
5.5 GB of CSV. From the page cache, either report takes about:

| | With AVX-512 | With AVX2 | Memory |
|-|-|-|-|
| Four cores | 0.5 s | 0.8 s | 21 MB |
| One thread | 1.5 s | 2.5 s | 14 MB |

On one thread, 0.7 s of that is the system's, to read the file.

Memory grows with the number of periods, so a day of many gets fewer threads, down to five. On four
cores with AVX-512, the town's sites take about 0.6 s and 90 MB with four tariffs' hours
(`town sites --hours tariffs`), and 1.5 s and 1.1 GB if each has its own (`--hours own`). With 96
periods, 200,000 households can take 5 to 9 GB, or less with `--threads 1`. The cables and the sites
are loaded whole, and so is a demand file that's given in their place.

## The proofs and tests in detail

### Proved
Each rule names the function whose claims state it. It holds for the input that this function is given.
- **The tree** (`Listings.lay_out`). The tour has each listed cable once, with its own parent, limit
  and resistance. There's no loop, and a cable's range holds exactly the cables beneath it.
- **The periods** (`Division.new`). Every quarter hour of the day is in a period, and no site's hours
  take in only part of one.
- **The peaks** (`Tally.add`, and `join` in src/demand.stet). A cable's peak load in a period is
  exactly the greatest sum of the demand beneath it, in any of that period's rows. Its peak export and
  peak drop are exact too, and each peak comes with a quarter hour that has it. That holds however
  the rows are shared among threads.
- **The spare capacity** (`Timetable.spare_at` and `Timetable.spare_everywhere`). That many watts fit
  throughout the site's hours, and one more breaks or worsens the limit that's named. The quarter
  hour that's named is when that load or drop is greatest within those hours.
- **Limits that the households break** (`Day.broken_limits`, and the same two). The list has all of
  them, and no others. By default, any of them leaves no spare capacity anywhere, and one is named
  instead, at its peak over all hours. With `--plan-around`, that goes only for a site that bears on
  a limit that's broken in its hours. Such a limit is named, at its peak in those hours.
- **A cable's row** (`Day.peaks_in` and `Timetable.chargers_on`). Its peaks and its chargers' watts are
  the greatest within `--hours`.
- **The decisions** (`plan.decide`). Every site is decided once, in priority order, and ties keep
  their order. It's accepted in full if its `watts` fit, reduced if only its `min_watts` do, and
  otherwise refused. Watts *fit* exactly when they're within the spare capacity. By default, that
  means that every limit holds, both with no chargers and with these watts added to all the earlier
  grants. With `--plan-around`, it means that together they break no limit that held, and worsen none.
- **The grants** (`plan.decide`). A site that isn't refused is granted at least its `min_watts`, and
  no more than its `watts` or its spare capacity. A reduced site gets its minimum or whole kilowatts,
  and the next whole kilowatt wouldn't fit.
- **No harm** (`plan.decide`). In every quarter hour, the accepted and reduced chargers break no limit
  that held, and make no broken one worse. Each draws its granted watts in its hours.
- **End cables with no column** (`ends_without_homes` in src/notices.stet). The list has every cable
  with no household on it and no cable beneath it, and no others, in the tour's order. Making the
  warning from that list is only tested.

The claims define "beneath", a load, a drop and a broken limit by following parents, with no use of
the tour's ranges or the prefix sums. Those terms are in src/tour.stet, src/flow.stet,
src/period_terms.stet and src/day_terms.stet.

### Checked on every run
- Before any acceptance is printed, a separate audit adds each period's accepted chargers to the
  households' peaks, and tests every cable's load and voltage. With `--plan-around`, a limit may stay
  broken if the chargers add nothing to it. The audit is proved to answer correctly for the tour and
  the peaks that it's given.
- The demand file didn't change while it was read, judging by its size and modification time.

### Only tested
These are tested, mostly against a plain model that follows parents and sums every quarter hour:
- reading the three files, so that good input is accepted and damaged or cut input is refused
- matching each parent, household and site to its cable by name
- which quarter hours a site's hours take in, and which period each row's written time is in
- refusing hours that the demand doesn't cover, and times that are off the quarter hour
- reading `min_watts`, where an empty cell or no column makes a site's `watts` its minimum
- that each row of the demand is summed just once, with the watts and the time that it has in the file
- that `limit_time` and `peak_time` are the right times. The proofs only number the quarter hours.
- that a peak which comes more than once is given its first time
- that the whole report is the same at any thread count. Given the same rows, the peaks' values are
  proved to be.
- turning `--volts` and `--max-drop` into the allowed drop, and a drop into volts
- that `--plan-around` changes nothing in the output if the households break no limit
- that each line about a slip comes just when it should, and is the same at any thread count
- refusing an option that's given twice
- passing the network, the periods, the sites and the options to the planner, and writing the
  report and its warnings

The tests in src/command/ run the whole command, with a file for each topic. The plain model is in
src/model.tests.

Two scripts compare the built program with sums made in Python. test/year.py runs a whole year at
six thread counts, with and without hours and minimums, and test/transformers.py has transformers of
up to 70,000 homes.
