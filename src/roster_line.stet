// Reads one line of a roster, without looking up the names in it.
import ./chance { Chance }
import ./names
import ./team { Role }

pub type Entry = role(Role) | person(Listing)

// A person as the roster describes them.
pub data Listing {
  name: Text,
  is_reserve: Bool,
  attendance: Chance,
  skills: List<Text>,
  ride: Text?,
}

pub table Mistake | message: Str {
  not_utf8        | "this isn't UTF-8 text"
  unknown_kind    | "a line starts with role, volunteer, reserve or #"
  no_colon        | "expected a colon after the name, as in 'role cook: 3'"
  bad_name        | "a name can't be blank or have a comma in it"
  ride_as_role    | "a role's name can't start with 'rides with'"
  ride_in_name    | "a ride goes after the chance, as in 'Bo: 90%, rides with Ann'"
  bad_need        | "expected the number of people that the role takes, as in 'role cook: 3'"
  bad_chance      | "expected a chance from 0% to 100% after the name, such as 90%, 87.5% or 2/3"
  long_number     | "a number has too many digits"
  blank_item      | "expected a skill or 'rides with NAME' after each comma"
  two_rides       | "a person can only have one ride"
}

pub spec fn holds_a_ride(name: Str) -> Bool { names.key(name).contains("rides with") }

// Returns none for a blank line or a comment.
pub fn parse(line: [u8]) -> Entry? {
  claim if succeeds and result is some(:person(listing)) { not holds_a_ride(listing.name) }

  text = names.single_spaced(line.utf8() else fail Mistake.not_utf8)
  if text.is_empty() or text.starts_with("#") { return none }

  (heading, after_colon) = text.cut(':')
  (kind, name) = first_word(heading)
  if kind is not "role" | "volunteer" | "reserve" { fail Mistake.unknown_kind }
  details = after_colon else fail Mistake.no_colon
  key = names.key(name)
  if kind != "role" and key.contains("rides with") { fail Mistake.ride_in_name }
  if key.is_empty() or name.has(',') { fail Mistake.bad_name }

  if kind == "role" {
    // Nobody could list this role as a skill, since it would be read as their ride.
    if "{key} ".starts_with("rides with ") { fail Mistake.ride_as_role }
    return :role(Role { name, need: parse_digits(details.trim(), :bad_need) })
  }

  :person(parse_listing(name, kind == "reserve", details))
}

fn parse_listing(name: Str, is_reserve: Bool, details: Str) -> Listing {
  items = details.split(',').map(item => item.trim())
  attendance = parse_chance(items[0])
  var listing = Listing { name, is_reserve, attendance, skills: [], ride: none }
  for item in items[1..] {
    if item.is_empty() { fail Mistake.blank_item }
    if ride_in(item) is some(ride) {
      if listing.ride is not none { fail Mistake.two_rides }
      listing.ride = ride
    } else {
      listing.skills.push(item)
    }
  }

  listing
}

// Returns the NAME of an item that says "rides with NAME".
fn ride_in(item: Str) -> Text? {
  (first, rest) = first_word(item)
  (second, name) = first_word(rest)
  if first == "rides" and second == "with" and not name.is_empty() { name } else { none }
}

// Returns the first word in lower case, and what follows it.
fn first_word(text: Str) -> (Text, Str) {
  end = text.find_or_end(' ')
  (text[..end].lower_ascii(), text[end..].trim())
}

// A bare number is refused, since 1 could mean either 1% or certainty.
pub fn parse_chance(text: Str) -> Chance {
  (part, whole) = if text.strip_suffix("%") is some(percentage) {
    parse_percentage(percentage.trim())
  } else {
    (top, some(bottom)) = text.cut('/') else fail Mistake.bad_chance
    (parse_digits(top.trim(), :bad_chance), parse_digits(bottom.trim(), :bad_chance))
  }

  if whole == 0 or part > whole { fail Mistake.bad_chance }
  Chance { part, whole }
}

// Turns "87.5" into (875, 1000).
fn parse_percentage(text: Str) -> (Int, Int) {
  (before_point, after_point) = text.cut('.')
  decimals = after_point else ""
  part = parse_digits("{before_point}{decimals}", :bad_chance)
  whole = 10.checked_pow(decimals.size + 2) else fail Mistake.long_number
  (part, whole)
}

fn parse_digits(text: Str, otherwise: Mistake) -> Int {
  if text.is_empty() or not text.bytes.all(byte => byte.is_digit()) { fail otherwise }
  text.to_int() else fail Mistake.long_number
}
