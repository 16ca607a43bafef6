// Draws a roster, and works out what the command should print for it. It calls none of the
// program's code, and never reorders or merges anything.
import random
import ./model

// Chances are in 24ths, which can be written as many different fractions and percentages.
const out_of = 24

data Member { is_reserve: Bool, comes: Int, skills: List<Int>, ride: Int? }

type Line = role(Int) | member(Int) | comment | blank

pub type Roster {
  needs: List<Int>,
  members: List<Member>,
  lines: List<Line>,
  confirmed: List<Int> = [],
  lists_reserves: Bool,  // before anyone confirmed
}

// It has up to six roles and nine people, in any order. A role takes up to four people. About
// `reserve_thirds` in every three people are reserves.
pub fn Roster.draw(edit rng: random.Rng, reserve_thirds: Int = 1) -> Roster {
  var needs = List.filled(1 + rng.below(6), 0), members = List<Member>()
  for _ in 0..(1 + rng.below(6)) {
    edit need = needs[rng.below(needs.size)]
    need = min(need + 1, 4)
  }

  for at in 0..max(rng.below(10), rng.below(10)) {
    member = Member {
      is_reserve: rng.below(3) < reserve_thirds,
      comes: if rng.below(4) == 0 { 12 * rng.below(3) } else { 1 + rng.below(out_of) },
      skills: model.draw_skills(edit rng, needs.size),
      ride: if at > 0 and rng.below(3) == 0 { rng.below(at) } else { none },
    }

    // A twin makes a tie likely.
    is_twin = at > 0 and rng.below(6) == 0
    members.push(if is_twin { copy members[at - 1] } else { member })
  }

  var lines = List.filled_by(needs.size, role => Line.role(role))
  lines.append(List.filled_by(members.size, at => Line.member(at)))
  lines.extend([Line.comment, :blank])
  rng.shuffle(edit lines)
  Roster { needs, members, lines, lists_reserves: members.any(member => member.is_reserve) }
}

// Gives most people the same skills, and takes away half of their rides.
pub fn Roster.draw_pool(edit self, edit rng: random.Rng) {
  skills = List.filled_by(@needs.size, role => role).filter(_ => rng.below(5) > 0)
  for edit member in @members {
    if rng.below(4) > 0 { member.skills = skills }
    if rng.below(2) > 0 { member.ride = none }
  }
}

// Has some people confirm, in any order and perhaps twice, and returns the options that say so.
// Each becomes a volunteer who is always willing to come.
pub fn Roster.draw_confirmations(edit self, edit rng: random.Rng) -> Text {
  var options = ""
  for _ in 0..rng.below(@members.size + 1) {
    at = rng.below(@members.size)
    @confirmed.push(at)
    @members[at] = Member { ..@members[at], is_reserve: false, comes: out_of }
    options.add("--confirmed '{["Person ", "PERSON ", " person  "][rng.below(3)]}{at}' ")
  }

  options
}

// Writes the roster, with its line ends, chances and references spelled in varied ways.
pub fn Roster.text(self, edit rng: random.Rng) -> Text {
  var text = ""
  for line in @lines {
    match line {
      :role(role) => text.add("role Skill {role}: {@needs[role]}")
      :member(at) => text.add(member_line(at, @members[at], edit rng))
      :comment => text.add("# volunteer Gone: 100%, Skill 0")
      :blank => text.add(" ")
    }

    text.add(["\n", "\r\n", "\r"][rng.below(3)])
  }

  text
}

fn member_line(at: Int, member: Member, edit rng: random.Rng) -> Text {
  var items = member.skills.map(role => "Skill {role}")
  if member.ride is some(ride) { items.push("rides with Person {ride}") }
  rng.shuffle(edit items)

  chance = if member.comes % 3 == 0 and rng.below(2) == 0 {
    "{F64(member.comes * 100) / F64(out_of)}%"
  } else {
    common = member.comes.gcd(out_of)
    "{member.comes / common}/{out_of / common}"
  }

  var line = "{if member.is_reserve { "reserve" } else { "volunteer" }} Person {at}: {chance}"
  for item in items {
    line.add(
      if rng.below(3) == 0 { ",{item.upper_ascii().replace(" ", "\u{a0} ")}" } else { ", {item}" }
    )
  }

  line
}

// The lines that should be printed, with one space between columns and no blank lines.
pub fn Roster.answer(self) -> List<Text> {
  total = out_of.pow(@members.size)
  covered = @covered([])
  var lines: List<Text> = [
    "Chance of opening {with_exact(covered, total)}",
    "Chance of not opening {with_exact(total - covered, total)}",
  ]

  @as_read() + lines + @shortages(covered, total) + @suggestion(covered, total)
}

fn Roster.as_read(self) -> List<Text> {
  reserves = @members.filter(member => member.is_reserve)
  volunteers = @members.filter(member => not member.is_reserve)
  passengers = @members.filter_map(member => member.ride).size.with_noun("passenger")
  people = "{volunteers.size.with_noun("volunteer")} and {reserves.size.with_noun("reserve")}"
  var lines: List<Text> = ["Team as read: {people}, including {passengers}"]

  var confirmed = List<Text>()
  for line in @lines {
    if line is :member(at) and @confirmed.has(at) { confirmed.push("Person {at}") }
  }

  if confirmed.size > 0 { lines.push("Confirmed: {confirmed.join(", ")}") }

  for line in @lines {
    :member(at) = line else continue
    if not @confirmed.has(at) { continue }
    var ride = @members[at].ride
    while ride is some(other)
        and not @members[other].is_reserve
        and @members[other].comes == out_of {
      ride = @members[other].ride
    }

    if ride is some(unsure) {
      lines.push("Person {at} has confirmed, but can only come if Person {unsure} does.")
    }
  }

  lines.push("Skill Places Volunteers Reserves")
  for line in @lines {
    :role(role) = line else continue
    lines.push("Skill {role} {@needs[role]} {able(volunteers, role)} {able(reserves, role)}")
  }

  for line in @lines {
    :member(at) = line else continue
    var ride = @members[at].ride
    while ride is some(other) and not @members[other].is_reserve { ride = @members[other].ride }
    if ride is some(reserve) {
      lines.push("Person {at} can only come if Person {reserve} is invited.")
    }
  }

  lines
}

fn able(members: [Member], role: Int) -> Int {
  members.sum(member => (model.bits_of(member.skills) >> role) & 1)
}

fn Roster.shortages(self, covered: Int, total: Int) -> List<Text> {
  if covered == total { return ["No skill can run short."] }

  var lines = @shortage_table("Skill in short supply", [], total)
  lines.push("(Short means that one more person with the skill would fill another place.")
  lines.push("Several skills can be short at once.)")
  lines
}

fn Roster.shortage_table(self, heading: Str, invited: [Int], total: Int) -> List<Text> {
  covered = @covered(invited)
  var short = List<(Int, Int)>()
  for line in @lines {
    :role(role) = line else continue
    short.push(
      (role, @weight_where(invited, crew => model.is_short_by_counting(@needs, crew, role)))
    )
  }

  var lines: List<Text> = ["{heading} Chance Share of closures"]
  for (role, weight) in short.sorted_by(each => -each.1) {
    if weight == 0 { continue }
    lines.push("Skill {role} {percent(weight, total)} {percent(weight, total - covered)}")
  }

  lines
}

fn Roster.suggestion(self, covered: Int, total: Int) -> List<Text> {
  var reserves = List<(Int, Int)>()
  for line in @lines {
    if line is :member(at) and @members[at].is_reserve { reserves.push((at, @covered([at]))) }
  }

  reserves.sort_by(each => -each.1)
  if not @lists_reserves { return ["The roster lists no reserves."] }
  (best, highest) = reserves.first() else return ["No reserve is left to invite."]
  if highest == covered {
    return ["No single reserve would raise the chance of opening."]
  }

  var lines: List<Text> = [
    "Best reserve to invite: Person {best}",
    "If you invite Gain Chance of opening",
  ]
  for (at, weight) in reserves {
    lines.push("Person {at} {percent(weight - covered, total)} {with_exact(weight, total)}")
  }

  lines
}

// Draws a target that some group meets exactly, or misses or passes by the least amount.
pub fn Roster.draw_target(self, edit rng: random.Rng) -> (Int, Int) {
  total = out_of.pow(@members.size)
  group = @reserves().filter(_ => rng.below(4) > 0)
  ((@covered(group) + rng.below(3) - 1).clamp(0, total), total)
}

// The lines that should follow the others, if the target is `part / total`.
pub fn Roster.target_answer(self, part: Int, total: Int) -> List<Text> {
  heading = "Target: {with_exact(part, total).replace("% ", "%, ")}"
  before = @covered([])
  if before >= part { return [heading, "Already met, with no reserve."] }

  reserves = @reserves()
  var rows: List<Text> = ["Best group Gain Chance of opening"], highest = before
  for size in 1..=reserves.size {
    ranked = choices(reserves, size).map(group => (copy group, @covered(group)))
    (group, weight) = ranked.sorted_by(each => -each.1)[0]
    names = group.map(at => "Person {at}").join(", ")
    if weight > highest {
      rows.push("{names} {percent(weight - before, total)} {with_exact(weight, total)}")
      highest = weight
    }

    if weight >= part {
      return [heading, "Invite {size.with_noun("reserve")}: {names}"] + rows
    }
  }

  with_everyone = with_exact(@covered(reserves), total).replace("% ", "%, ")
  [heading, "Out of reach. With every reserve invited: {with_everyone}"]
    + @shortage_table("Still in short supply", reserves, total)
}

// In the roster's order.
fn Roster.reserves(self) -> List<Int> {
  @lines.filter_map(line => if line is :member(at) and @members[at].is_reserve { at } else { none })
}

// Every way to choose this many items, with those that have the earliest items first.
fn choices(items: [Int], count: Int) -> List<List<Int>> {
  if count == 0 { return [[]] }
  first = items.first() else return []
  choices(items[1..], count - 1).map(others => [first] + others) + choices(items[1..], count)
}

fn Roster.covered(self, invited: [Int]) -> Int {
  @weight_where(invited, crew => model.gaps_by_counting(@needs, crew) == 0)
}

// Goes through every set of people who are willing to come, and adds up those whose crew counts.
fn Roster.weight_where(self, invited: [Int], counts: fn([model.SkillBits]) -> Bool) -> Int {
  var sum = 0
  for willing in 0..(1 << @members.size) {
    var weight = 1, arrives = List<Bool>(), crew = List<model.SkillBits>()
    for at, member in @members {
      is_willing = ((willing >> at) & 1) == 1
      weight *= if is_willing { member.comes } else { out_of - member.comes }
      has_a_way_there = member.ride.map(ride => arrives[ride]) else true
      arrives.push(is_willing and has_a_way_there and (invited.has(at) or not member.is_reserve))
      if arrives[at] { crew.push(model.bits_of(member.skills)) }
    }

    if weight > 0 and counts(crew) { sum += weight }
  }

  sum
}

fn percent(part: Int, whole: Int) -> Text {
  if 0 < part and part * 20_000 <= whole { return "<0.01%" }
  if part < whole and (whole - part) * 20_000 <= whole { return ">99.99%" }
  (down, rest) = (part * 10_000 / whole, part * 10_000 % whole)
  rounded = if 2 * rest > whole or (2 * rest == whole and down % 2 == 1) { down + 1 } else { down }
  "{(F64(rounded) / 100.0).to_fixed(2)}%"
}

fn with_exact(part: Int, whole: Int) -> Text {
  common = part.gcd(whole)
  "{percent(part, whole)} exactly {"{part / common}/{whole / common}".trim_suffix("/1")}"
}
