// Reads the two small CSV files, which are the cables and the sites.
import csv
import ./bad_input { BadInput }
import ./hours { Hours, hours_form }
import ./network { Listing, Listings, Network, max_watts }
import ./plan { Site }

// A `where`'s message can't name a constant, so tables.tests checks that these give `max_watts`.
type Rating = Int where 0 <= it <= max_watts, "must be from 0 to 2000000000"
type Power = Int where 1 <= it <= max_watts, "must be from 1 to 2000000000"

type Name = Text where not it.is_blank(), "can't be blank"
type Milliohms = Decimal(3) where 0 <= it <= 2_000_000, "must be from 0 to 2000000"

data CableRow { cable: Name, parent: Text?, limit_w: Rating, milliohms: Milliohms }
CableRow is csv.Csv

data SiteRow { site: Name, cable: Name, watts: Power, priority: Int, hours: Text?, min_watts: Int? }
SiteRow is csv.Csv

// Returns a whole file's bytes as text.
pub fn text_of(bytes: [u8]) -> Str {
  if bytes.last() is some(last) and last != '\n' {
    fail bad_input.cut_short(bytes.split('\n').count())
  }

  bytes.utf8() else {
    at = bytes.find_invalid_utf8() else panic("some byte is invalid")
    line = bytes[..at].split('\n').count()
    fail BadInput { message: "the text isn't UTF-8, on line {line}" }
  }
}

// Passes each row to `handle`, and returns the header's names. It gives the same rows and mistakes
// as `csv.decode`, but doesn't hold all the rows at once.
fn read_table<T: csv.Csv + Owned>(
  text: Str,
  optional_columns: [Str],
  handle: fn(take T),
) -> List<Text> {
  options = csv.RecordOptions { allow_missing: optional_columns }
  {
    var reader = csv.named_reader(text, ',')

    // This finds a missing column even if there are no rows, and gives it the header's line.
    _ = csv.decode<T>(header_text(text, reader), ',', options)

    while reader.next() {
      is_blank = reader.row.all(cell => cell.is_empty())  // A spreadsheet saves one as `,,,`.
      if not is_blank { handle(reader.decode<T>(options)) }
    }

    reader.names
  } catch e {
    fail BadInput { message: "{e}" }
  }
}

// Returns `text` up to the end of the header that `reader` has just read. Blank lines may come
// before it, and its names may have line breaks.
fn header_text(text: Str, reader: csv.Reader) -> Str {
  last_line = reader.line + reader.names.sum(name => name.count("\n"))
  var rest = text
  for _ in 0..last_line { rest = rest.cut('\n').1 else "" }
  text[..text.size - rest.size]
}

pub fn read_network(text: Str) -> Network {
  var listings = Listings.new(expected: text.count("\n"))
  _ = read_table<CableRow>(text, optional_columns: [], row => listings.add(Listing {
    name: row.cable,
    parent: row.parent,
    limit: row.limit_w,
    resistance: row.milliohms.units,
  }))

  if listings.is_empty() { fail BadInput { message: "there are no cables" } }

  listings.lay_out() catch e {
    fail BadInput { message: "the cable \"{e.name}\" {e.flaw.message}" }
  }
}

pub data Proposals {
  sites: List<Site>,
  has_hours_column: Bool,
  has_min_watts_column: Bool,
  ignored_columns: List<Text>,  // Just those that have names.
}

pub fn read_sites(text: Str, network: Network) -> Proposals {
  claim if succeeds {
    every site in result.sites { 1 <= site.min_watts <= site.watts }
  }

  // A row that can't be read is reported before any mistake that's found below.
  var rows = List<SiteRow>()
  header =
    read_table<SiteRow>(text, optional_columns: ["hours", "min_watts"], row => rows.push(row))

  var names = Set<Text>(), sites = List<Site>()
  for row in rows {
    if not names.add(row.site) {
      fail BadInput { message: "the site \"{row.site}\" is listed twice" }
    }

    cable = network.position_of(row.cable)
      else fail BadInput { message: "the site \"{row.site}\" is on a cable that isn't listed" }

    hours = Hours.parse(row.hours else "")
      else fail BadInput { message: "the hours of the site \"{row.site}\" must be {hours_form}" }

    min_watts = row.min_watts else row.watts
    if min_watts < 1 or min_watts > row.watts {
      fail BadInput {
        message: "the min_watts of the site \"{row.site}\" must be from 1 to its watts, {row.watts}",
      }
    }

    sites.push(Site {
      name: row.site,
      cable,
      watts: row.watts,
      min_watts,
      priority: row.priority,
      hours,
    })
  }

  known = csv.column_names<SiteRow>()
  Proposals {
    sites,
    has_hours_column: header.has("hours"),
    has_min_watts_column: header.has("min_watts"),
    ignored_columns: header.filter(name => not name.is_empty() and not known.has(name)),
  }
}
