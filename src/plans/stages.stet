// A plan matches its rows in four stages. The first is matching.match_rows, which goes by ids and
// emails. The other three are here, and each holds some rows that the one before let through.
part of plans

// ## Stage 2: hidden matches

// Holds each hidden match. One that would be held anyway, for taking an email, has that as its
// doubt.
fn with_hidden_held(
  matched: List<Match>,
  people: People,
  roster: Roster,
  held: [Hold],
  rows: [Entry],
  now: Moment,
  decision: Decision?,
) -> List<Match> {
  require matched.size == rows.size
  spec task = Task { people, roster, rows, decision }
  claim holds_hidden_matches(task, matched, result)
  claim if task.is_valid() and have_distinct_ids(held) and follow_names(task, matched) {
    every holds_kept: List<Match> {
      if keeps_holds(task, held, result, holds_kept) {
        has_hidden_doubts(task, matched, holds_kept)
      }
    }
  }

  hidden =
    List.filled_by(rows.size, at => hidden_match(people, roster, rows[at], matched[at], decision))
  if hidden.all(person_id => person_id is none) { return matched }

  // To see which would be held anyway, run stages 3 and 4 as a trial, with no hidden match held.
  // That only decides their doubts, and `plan` runs those stages again on this one's result.
  trial_kept = with_holds_kept(matched, people, held, rows, decision)
  trial_taken = with_taken_held(trial_kept, people, roster, rows, now, decision)
  hidden_held = List.filled_by(rows.size, at => {
    person_id = hidden[at] else return copy matched[at]
    :held(if trial_taken[at] is :held(_, _) { :email_taken } else { :hidden_match }, [person_id])
  })

  prove holds_hidden_matches(task, matched, hidden_held)
  prove every holds_kept: List<Match> {
    if task.is_valid()
        and have_distinct_ids(held)
        and follow_names(task, matched)
        and keeps_holds(task, held, hidden_held, holds_kept) {
      has_hidden_doubts(task, matched, holds_kept)
    }
  } by {
    kept_holds_fit(task, held, matched, trial_kept)
    kept_rows_were_new(task, held, hidden_held, holds_kept)
    trial_is_alike(task, held, matched, hidden_held, holds_kept, trial_kept)
    prove every at, row in rows {
      if matched[at] is :person(_) {
        would_pass(task, matched, holds_kept, row) == (trial_taken[at] is not :held(_, _))
      }
    } by {
      trial_tells(task, matched, holds_kept, trial_kept, trial_taken, at)
    }
  }

  hidden_held
}

// Returns the person whom a personnel row is matched to, if personnel lists them and only the
// contractor list's values vouch for it.
fn hidden_match(
  people: People,
  roster: Roster,
  row: Entry,
  found: Match,
  decision: Decision?,
) -> Int? {
  spec task = Task { people, roster, rows: [], decision }
  claim result == if found is :person(id) and is_hidden(task, row, id) { id } else { none }

  :person(person_id) = found else return none
  if roster != :personnel or decision?.row_id == row.id { return none }
  shown = try person_in(people, person_id).personnel
  if shown.dropped_at is not none or shown.entry.id == row.id { return none }
  is_shown = shown.entry.email == row.email and matching.is_same_name(shown.entry.name, row.name)
  if is_shown { none } else { person_id }
}

// ## Stage 3: holds that last

// A held row doesn't become a newcomer just because its email now points to nobody. It goes on
// waiting for those of its candidates who have no other row.
fn with_holds_kept(
  matches: [Match],
  people: People,
  held: [Hold],
  rows: [Entry],
  decision: Decision?,
) -> List<Match> {
  require matches.size == rows.size
  claim result.size == rows.size and every at, found in result {
    found == matches[at] or (matches[at] is :newcomer and found is :held(_, _))
  }

  claim if have_distinct_ids(held) {
    every roster: Roster {
      keeps_holds(Task { people, roster, rows, decision }, held, matches, result)
    }
  }

  var place_of = Map<Text, Int>()
  for place, hold in held {
    invariant every id, at in place_of { 0 <= at < place and held[at].entry.id == id }
    invariant every at in 0..place { place_of.has(held[at].entry.id) }

    place_of[hold.entry.id] = place
  }

  with_a_row = Set.of(matches.filter_map(found => if found is :person(id) { id } else { none }))
  prove every id: Int { with_a_row.has(id) == matches.has(:person(id)) }
  List.filled_by(rows.size, at => {
    row = rows[at]
    if matches[at] is not :newcomer or decision?.row_id == row.id { return copy matches[at] }
    hold = held[place_of.get(row.id) else return :newcomer]
    if hold.entry.email != row.email and respelled(hold.entry.email) != row.email {
      return :newcomer
    }

    left = hold.candidates.filter(id => people.has(id) and not with_a_row.has(id))
    if left.is_empty() { :newcomer } else { :held(hold.doubt, left) }
  })
}

// An older build may have spelled a held row's email another way. This is never none, but being
// optional lets the rules call it.
fn respelled(email: Text) -> Text? { snapshots.tidy_email(email) }

// ## Stage 4: emails that are taken

// Holds each row that would give someone an email that another active person keeps. It goes by who
// has each email after the upload, so people can swap theirs, or pass them around a ring.
fn with_taken_held(
  holds_kept: [Match],
  people: People,
  roster: Roster,
  rows: [Entry],
  now: Moment,
  decision: Decision?,
) -> List<Match> {
  // A row may become held, but it stays with its person.
  claim result.size == holds_kept.size
  claim every at, found in result {
    if found is :person(_) { found == holds_kept[at] }
  }

  claim every at, found in holds_kept {
    if found is :person(person_id) { is_about(result[at], person_id) }
  }

  spec task = Task { people, roster, rows, decision }
  claim if task.is_valid() and fit_together(task, holds_kept) {
    holds_taken_emails(task, holds_kept, result)
  }

  spec is_valid = task.is_valid() and fit_together(task, holds_kept)
  var (row_taking, movers) = rows_taking_emails(holds_kept, people, roster, rows, now, decision)
  var kept = emails_kept(holds_kept, movers, people, roster, rows, now, decision)
  var taken_held = copy holds_kept
  while kept.pop() is some(email) {
    invariant taken_held.size == holds_kept.size
    invariant every at in 0..holds_kept.size {
      taken_held[at] == holds_kept[at]
        or (takes_email(task, rows[at], holds_kept[at])
          and is_held_as_taken(holds_kept[at], taken_held[at]))
    }

    // `row_taking` has just the rows that take an email and aren't held yet.
    invariant every address, at in row_taking {
      0 <= at < holds_kept.size
        and rows[at].email == address
        and takes_email(task, rows[at], holds_kept[at])
        and taken_held[at] == holds_kept[at]
    }

    invariant if is_valid {
      every at in 0..holds_kept.size {
        if takes_email(task, rows[at], holds_kept[at]) and taken_held[at] == holds_kept[at] {
          row_taking.get(rows[at].email) == at
        }
      }
    }

    // `kept` has each email that someone keeps and that a row still wants, and none that's given
    // up.
    invariant if is_valid {
      every person_id: Int {
        if standing_email(task, holds_kept, person_id) is some(address)
            and not moves(task, holds_kept, taken_held, person_id) {
          kept.has(address) or not row_taking.has(address)
        }
      }
    }

    invariant if is_valid {
      every address in kept {
        any person_id: Int {
          standing_email(task, holds_kept, person_id) == address
            and not moves(task, holds_kept, taken_held, person_id)
        }
      }
    }

    invariant if is_valid { holds_no_free_row(task, holds_kept, taken_held) }

    at = row_taking.swap_remove(email) else continue
    match taken_held[at] {
      :newcomer => taken_held[at] = :held(:email_taken, [])
      :person(person_id) => {
        taken_held[at] = :held(:email_taken, [person_id])

        // They now keep the email that they were giving up, which another row may want.
        if email_after(person_in(people, person_id), roster, :maybe, now) is some(own) {
          kept.push(own)
        }
      }
      :held(_, _) => panic("a held row takes no email")
    }
  }

  taken_held
}

// Returns the place of the row that takes each email, and the people whom those rows would move to
// another email.
fn rows_taking_emails(
  holds_kept: [Match],
  people: People,
  roster: Roster,
  rows: [Entry],
  now: Moment,
  decision: Decision?,
) -> (Map<Text, Int>, Set<Int>) {
  spec task = Task { people, roster, rows, decision }
  spec is_valid = task.is_valid() and fit_together(task, holds_kept)
  claim every email, at in result.0 {
    0 <= at < holds_kept.size
      and rows[at].email == email
      and takes_email(task, rows[at], holds_kept[at])
  }

  claim if is_valid {
    every at in 0..holds_kept.size {
      if takes_email(task, rows[at], holds_kept[at]) { result.0.get(rows[at].email) == at }
    }
  }

  claim every person_id: Int {
    result.1.has(person_id) == moves(task, holds_kept, holds_kept, person_id)
  }

  var row_taking = Map<Text, Int>(), movers = Set<Int>()
  for at, found in holds_kept {
    invariant if is_valid {
      every taker in 0..at {
        if takes_email(task, rows[taker], holds_kept[taker]) {
          row_taking.get(rows[taker].email) == taker
        }
      }
    }

    invariant every person_id: Int {
      movers.has(person_id) == any taker in 0..at {
        holds_kept[taker] == :person(person_id)
          and takes_email(task, rows[taker], holds_kept[taker])
      }
    }

    if decision?.row_id == rows[at].id { continue }
    if found is :newcomer { row_taking[rows[at].email] = at }
    :person(person_id) = found else continue
    person = person_in(people, person_id)
    if email_after(person, roster, :row(rows[at]), now)
        != email_after(person, roster, :maybe, now) {
      row_taking[rows[at].email] = at
      movers.add(person_id)
    }
  }

  (row_taking, movers)
}

// Returns the email that each person but the movers would show afterward, if they'd be active.
fn emails_kept(
  holds_kept: [Match],
  movers: Set<Int>,
  people: People,
  roster: Roster,
  rows: [Entry],
  now: Moment,
  decision: Decision?,
) -> List<Text> {
  spec task = Task { people, roster, rows, decision }
  spec is_valid = task.is_valid() and fit_together(task, holds_kept) and every person_id: Int {
    movers.has(person_id) == moves(task, holds_kept, holds_kept, person_id)
  }

  claim if is_valid {
    every email: Text {
      result.has(email) == any person_id: Int {
        not movers.has(person_id) and standing_email(task, holds_kept, person_id) == email
      }
    }
  }

  mentions = mentions_in(holds_kept, rows)
  prove if is_valid {
    every person_id, person in people {
      if not movers.has(person_id) {
        email_by(person, roster, mentions.get(person_id) else :absent)
          == standing_email(task, holds_kept, person_id)
      }
    }
  }

  people.filter_map((person_id, person) => {
    if movers.has(person_id) { return none }
    email_after(person, roster, mentions.get(person_id) else :absent, now)
  })
}

// The email that their profile would show, or none if they'd be inactive.
fn email_after(person: Person, roster: Roster, mention: Mention, now: Moment) -> Text? {
  claim result == email_by(person, roster, mention)

  after = person.with_listing(roster, next_listing(person.listing(roster), mention, now))
  if after.is_active() { after.value(:email) } else { none }
}
