// The season as people read it.
import time { Date }
import unicode
import zone
import ./draw { Round }
import ./league { DivisionId, Fixture, League, TeamId }
import ./makeup { Objection }
import ./none_last
import ./season { Obstacle, Season, is_pairing }
import ./spells { Appearance }

pub fn whole_season(season: Season, today: Date) -> Text {
  claim result.ends_with(unresolved_section(season, today))

  league = season.league
  var paragraphs: List<Text> = [summary(season), "BY DATE\n"]
  paragraphs.append(days(season))
  paragraphs.push("BY TEAM\n")
  for team in 0..league.teams.size { paragraphs.push(team_card(season, team)) }
  paragraphs.join("\n") + "\n" + unresolved_section(season, today)
}

fn unresolved_section(season: Season, today: Date) -> Text {
  "UNRESOLVED\n\n" + complaints(season, today).join("\n")
}

const no_complaint = "Nothing. Every match has a date.\n"

// The paragraphs under UNRESOLVED.
fn complaints(season: Season, today: Date) -> List<Text> {
  claim every fixture: Fixture {
    if needs_attention(season, fixture) { result.has(problem(season, fixture, today)) }
  }

  claim every division, name in season.league.divisions {
    if has_unequal_byes(season, division) { result.has(byes_complaint(name)) }
  }

  claim if is_settled(season) { result == [no_complaint] }

  if not has_unresolved(season) { return [no_complaint] }
  unresolved(season).map(fixture => problem(season, fixture, today))
    + divisions_with_unequal_byes(season)
      .map(division => byes_complaint(season.league.divisions[division]))
}

fn byes_complaint(division: Str) -> Text {
  "The teams in {division} don't all have the same number of byes.\n"
}

// Every match has a date, each derby is on its day, and byes are equal in each division.
pub spec fn is_settled(season: Season) -> Bool {
  (every fixture: Fixture { not needs_attention(season, fixture) })
    and every division in 0..season.league.divisions.size { not has_unequal_byes(season, division) }
}

spec fn needs_attention(season: Season, fixture: Fixture) -> Bool {
  if season.statuses.get(fixture) is some(:booked(date)) {
    season.league.derbies.get(fixture) is some(derby_day) and date != derby_day
  } else {
    is_pairing(season.league, fixture)
  }
}

spec fn has_unequal_byes(season: Season, division: Int) -> Bool {
  any a, first in season.league.teams {
    any b, second in season.league.teams {
      first.division == division
        and second.division == division
        and season.rounds.byes.count(bye => bye.team == a)
          != season.rounds.byes.count(bye => bye.team == b)
    }
  }
}

pub fn has_unresolved(season: Season) -> Bool {
  claim result == not is_settled(season)

  not unresolved(season).is_empty() or not divisions_with_unequal_byes(season).is_empty()
}

// The matches that need the secretary's attention.
fn unresolved(season: Season) -> List<Fixture> {
  claim every fixture: Fixture { result.has(fixture) == needs_attention(season, fixture) }

  derbies = season.league.derbies
  season.missing()
    + derbies.keys().filter(derby => season.date_of(derby) is some(date) and date != derbies[derby])
}

// A new season has none, but one of the files may have been edited since.
fn divisions_with_unequal_byes(season: Season) -> List<DivisionId> {
  claim every id: DivisionId {
    result.has(id) == (id < season.league.divisions.size and has_unequal_byes(season, id))
  }

  var found = List<DivisionId>()
  for id in 0..season.league.divisions.size {
    if are_byes_unequal(season, id) { found.push(id) }
  }

  found
}

fn are_byes_unequal(season: Season, division: DivisionId) -> Bool {
  claim result == has_unequal_byes(season, division)

  counts =
    season.league.teams_in(division).map(team => season.rounds.byes.count(bye => bye.team == team))
  counts.min() != counts.max()
}

// This names the shared grounds, since a misspelled one would otherwise pass for another ground.
fn summary(season: Season) -> Text {
  league = season.league
  total = league.fixtures().size
  var text = "{total - season.missing().size} of {total} matches have a date.\n"
  for id, ground in league.grounds {
    tenants = league.teams.filter(team => team.ground == id).map(team => team.name)
    if tenants.size > 1 { text += "{ground} is shared by {tenants.join(" and ")}.\n" }
  }

  text
}

// A line of the list by date.
data Listing { date: Date, division: Size, cells: List<Text> }

fn days(season: Season) -> List<Text> {
  league = season.league
  var listings = List<Listing>()
  for fixture in league.fixtures() {
    date = season.date_of(fixture) else continue
    home = league.teams[fixture.home]
    round = round_text(season.rounds.by_fixture.get(fixture))
    cells: List<Text> = [
      league.divisions[home.division],
      round,
      league.title(fixture),
      league.grounds[home.ground],
    ]
    listings.push(Listing { date, division: home.division, cells })
  }

  for bye in season.rounds.byes {
    date = season.day_off(bye) else continue
    team = league.teams[bye.team]
    cells: List<Text> = [league.divisions[team.division], round_text(bye.round), "Bye: {team.name}"]
    listings.push(Listing { date, division: team.division, cells })
  }

  listings.sort_by(listing => (listing.date, listing.division))
  listings
    .group_by(listing => listing.date)
    .map((date, group) => "{date_text(date)}\n{indented_table(group.map(each => each.cells))}")
}

// A line of a team's card. A bye is neither at home nor away.
data CardLine { date: Date?, round: Round?, is_home: Bool?, details: List<Text> }

fn card_lines(season: Season, team: TeamId) -> List<CardLine> {
  league = season.league
  var found = List<CardLine>()
  for opponent in league.teams_in(league.teams[team].division) {
    if opponent == team { continue }
    for fixture in [
      Fixture { home: team, away: opponent },
      Fixture { home: opponent, away: team },
    ] {
      is_home = fixture.home == team
      venue = if is_home { "home" } else { "away" }
      found.push(CardLine {
        date: season.date_of(fixture),
        round: season.rounds.by_fixture.get(fixture),
        is_home,
        details: [venue, league.teams[opponent].name, league.grounds[league.ground_of(fixture)]],
      })
    }
  }

  for bye in season.rounds.byes {
    if bye.team != team { continue }
    found.push(CardLine {
      date: season.day_off(bye),
      round: bye.round,
      is_home: none,
      details: ["bye"],
    })
  }

  found.sort_by(line => (none_last.date(line.date), none_last.number(line.round)))
  found
}

fn team_card(season: Season, id: TeamId) -> Text {
  team = season.league.teams[id]
  card = card_lines(season, id)
  dated = card.filter_map(line => Appearance { date: try line.date, is_home: try line.is_home })
  home_count = dated.count(each => each.is_home)
  bye_count = card.count(line => line.is_home is none)

  var heading = "{team.name} ({season.league.divisions[team.division]}): "
  heading += "{home_count} home, {dated.size - home_count} away, "
  if bye_count > 0 { heading += "{bye_count.with_noun("bye", "byes")}, " }
  heading += "longest spell {spells.longest(dated)}\n"
  heading + indented_table(card.map(line => {
    when: List<Text> = [line.date.map(date_text) else "no date", round_text(line.round)]
    when + line.details
  }))
}

// Says what's wrong with an unresolved match, and when it could be played.
pub fn problem(season: Season, fixture: Fixture, today: Date) -> Text {
  league = season.league
  complaint = match season.statuses.get(fixture) {
    none => "has no date.\n{causes(season, fixture)}"
    some(:postponed(date)) => "was postponed from {date_text(date)}.\n"
    some(:clashing(date)) => "is down for {date_text(date)}{but_clause(season, fixture, date)}.\n"
    some(:booked(date)) =>
      "is on {date_text(date)}, but its \"derby:\" line says {league.derbies[fixture]}.\n"
  }

  offer = if season.date_of(fixture) is none { makeup_offer(season, fixture, today) } else { "" }
  "{full_title(league, fixture)} {complaint}{offer}"
}

// The season has the switch made. The return match comes first, since it has the day that was kept.
pub fn switch(season: Season, fixture: Fixture) -> Text {
  whereabouts(season, fixture.return_match()) + whereabouts(season, fixture)
}

fn whereabouts(season: Season, fixture: Fixture) -> Text {
  league = season.league
  title = league.title(fixture)
  date = season.date_of(fixture) else return "{title} is now waiting for a date.\n"
  "{title} is now on {date_text(date)}, at {league.grounds[league.ground_of(fixture)]}.\n"
}

pub fn washout(league: League, fixtures: [Fixture], date: Date) -> Text {
  fixtures
    .map(fixture => "{full_title(league, fixture)} was postponed from {date_text(date)}.\n")
    .join("")
}

// The season has the plan booked, whether or not it has been saved.
pub fn catchup(season: Season, queue: [Fixture], is_saved: Bool) -> Text {
  var text = ""
  for fixture in queue {
    answer: Text = match season.date_of(fixture) {
      some(date) => date_text(date)
      none if season.league.derbies.has(fixture) => "a derby, so rebook it yourself"
      none => "no date is free"
    }

    text += "{full_title(season.league, fixture)}: {answer}\n"
  }

  count = "{queue.count(fixture => season.date_of(fixture) is not none)} of {queue.size}"
  if is_saved { return text + "Rebooked {count}.\n" }
  text + "Planned {count}. Nothing is saved without --save.\n"
}

fn full_title(league: League, fixture: Fixture) -> Text {
  "{league.title(fixture)} ({league.divisions[league.teams[fixture.home].division]})"
}

fn makeup_offer(season: Season, fixture: Fixture, today: Date) -> Text {
  dates = makeup.dates_for(season, fixture, today).map(date_text)
  if dates.is_empty() {
    return "  No makeup date is free. Try adding \"spare:\" dates.\n"
  }

  "  Makeup dates:\n" + dates.chunks(4).map(line => "    {line.join(", ")}\n").join("")
}

fn causes(season: Season, fixture: Fixture) -> Text {
  league = season.league
  if league.derbies.get(fixture) is some(date) {
    return "  It's the derby for {date_text(date)}{but_clause(season, fixture, date)}.\n"
  }

  // These are the dates that the secretary could rescue by finding another ground.
  var idle = league.playing_dates.difference(league.blocked_dates)
  for other, status in season.statuses {
    if not other.shares_team_with(fixture) { continue }
    if status.held_date() is some(date) { _ = idle.swap_remove(date) }
  }

  if idle.is_empty() {
    return "  There's no playing date on which both teams are free.\n"
  }

  idle.keys()
    .sorted()
    .first_items(3)
    .map(date => "  Both teams are free on {date_text(date)}{but_clause(season, fixture, date)}.\n")
    .join("")
}

// The end of a sentence about a date. It's empty if the match could be played then.
fn but_clause(season: Season, fixture: Fixture, date: Date) -> Text {
  // Every match in the way is named, since moving just one of them wouldn't free the date.
  obstacles = season.obstacles(fixture, date)
  if obstacles.is_empty() { return "" }
  reasons = obstacles.map(reason => obstacle_text(season.league, fixture, reason))
  ", but {reasons.join(", and ")}"
}

pub fn objection_text(league: League, fixture: Fixture, objection: Objection) -> Text {
  title = league.title(fixture)
  match objection {
    :has_no_date => "{title} has no date to be postponed from"
    :already_booked(date) =>
      "{title} is already on {date_text(date)}. To move it, postpone it first"
    :has_passed(date) => "{date} has passed. If the match was played then, add --today {date}"
    :not_free(date, obstacle) =>
      "{title} can't be on {date_text(date)}: {obstacle_text(league, fixture, obstacle)}"
    :no_date_to_keep => "{title} has no date to keep"
    :too_late_to_switch(date) => "{date} has passed"
    :return_not_free(date, obstacle) =>
      objection_text(league, fixture.return_match(), :not_free(date, obstacle))
  }
}

fn obstacle_text(league: League, fixture: Fixture, obstacle: Obstacle) -> Text {
  ground = league.grounds[league.ground_of(fixture)]
  match obstacle {
    :not_a_fixture => "those aren't two teams of one division"
    :blocked_date => "that date is blocked"
    :ground_closed => "{ground} is closed"
    :team_unavailable(team) => "{league.teams[team].name} is unavailable"
    :team_busy(other) => "{league.title(other)} is on that day"
    :ground_taken(other) => "{ground} is taken by {league.title(other)}"
  }
}

pub fn date_text(date: Date) -> Text { "{zone.format("%a", date.start_of_day())} {date}" }

fn round_text(round: Round?) -> Text { round.map(index => "round {index + 1}") else "" }

fn indented_table(rows: [List<Text>]) -> Text {
  unicode.format_table(rows, []).lines().map(line => "  {line}\n").join("")
}
