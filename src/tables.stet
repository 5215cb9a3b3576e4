// Reads the small CSV files.
import csv
import ./bad_input { BadInput }
import ./hours { Hours, hours_form }
import ./network { Listing, Listings, Network, max_watts }
import ./plan { Site }

type Name = Text where not it.is_blank(), "can't be blank"
type Rating = Int where 0 <= it <= max_watts, "must be from 0 to 2000000000"
type Power = Int where 1 <= it <= max_watts, "must be from 1 to 2000000000"
type Milliohms = Decimal(3) where 0 <= it <= 2_000_000, "must be from 0 to 2000000"

data CableRow { cable: Name, parent: Text?, limit_w: Rating, milliohms: Milliohms }
CableRow is csv.Csv

data SiteRow { site: Name, cable: Name, watts: Power, priority: Int, hours: Text?, min_watts: Int? }
SiteRow is csv.Csv

// Taking these from the row's type keeps them the same as the columns that are really read.
fn site_columns() -> List<Text> {
  var out = csv.Writer.for_programs(',')
  out.write_header<SiteRow>()
  out.take_text().trim_end().split(',').map(name => "{name}")
}

// Returns a whole file's bytes as text.
pub fn text_of(bytes: [u8]) -> Str {
  if bytes.last() is some(last) and last != '\n' {
    fail bad_input.cut_short(bytes.split('\n').count())
  }

  bytes.utf8() else {
    at = bytes.find_invalid_utf8() else panic("some byte is invalid")
    line = bytes[..at].split('\n').count()
    fail BadInput { message: "the text isn't UTF-8, on line {line}" }
  }
}

// Passes on the rows that `csv.decode` gives, but doesn't hold them all at once if it can help it.
fn each_row<T: csv.Csv + Owned>(text: Str, handle: fn(T)) {
  var done: Size = 0
  is_whole = {
    var reader = csv.named_reader(text, ',')
    while reader.next() {
      handle(reader.decode<T>())
      done += 1
    }

    done > 0
  } catch _ {
    false
  }

  if is_whole { return }

  // Only `decode` skips a spreadsheet's blank rows, and checks a header that has no rows after it.
  rows = csv.decode<T>(text, ',') catch e { fail BadInput { message: "{e}" } }
  for row in rows[done..] { handle(row) }
}

pub fn read_network(text: Str) -> Network {
  var listings = Listings.new(expected: text.count("\n"))
  each_row<CableRow>(text, row => listings.add(Listing {
    name: row.cable,
    parent: row.parent,
    limit: row.limit_w,
    resistance: row.milliohms.units,
  }))

  if listings.is_empty() { fail BadInput { message: "there are no cables" } }

  listings.lay_out() catch e {
    fail BadInput { message: "the cable \"{e.name}\" {e.flaw.message}" }
  }
}

pub data Proposals {
  sites: List<Site>,
  has_hours_column: Bool,
  has_min_watts_column: Bool,
  ignored_columns: List<Text>,  // Just those that have names.
}

pub fn read_sites(text: Str, network: Network) -> Proposals {
  claim if succeeds {
    every site in result.sites { 1 <= site.min_watts <= site.watts }
  }

  options = csv.RecordOptions { allow_missing: ["hours", "min_watts"] }
  (rows, header) = (csv.decode<SiteRow>(text, ',', options), csv.named_reader(text, ',')) catch e {
    fail BadInput { message: "{e}" }
  }

  var names = Set<Text>(), sites = List<Site>()
  for row in rows {
    if names.has(row.site) {
      fail BadInput { message: "the site \"{row.site}\" is listed twice" }
    }

    names.add(row.site)
    cable = network.position_of(row.cable)
      else fail BadInput { message: "the site \"{row.site}\" is on a cable that isn't listed" }

    hours = Hours.parse(row.hours else "")
      else fail BadInput { message: "the hours of the site \"{row.site}\" must be {hours_form}" }

    min_watts = row.min_watts else row.watts
    if min_watts < 1 or min_watts > row.watts {
      fail BadInput {
        message: "the min_watts of the site \"{row.site}\" must be from 1 to its watts, {row.watts}",
      }
    }

    sites.push(Site {
      name: row.site,
      cable,
      watts: row.watts,
      min_watts,
      priority: row.priority,
      hours,
    })
  }

  known = site_columns()
  Proposals {
    sites,
    has_hours_column: header.names.has("hours"),
    has_min_watts_column: header.names.has("min_watts"),
    ignored_columns: header.names.filter(name => not name.is_empty() and not known.has(name)),
  }
}
