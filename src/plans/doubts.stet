// Holds rows that matching by id and email alone would let through.
part of plans

// Holds each hidden match. One that would be held anyway, for taking an email, has that as its
// doubt.
fn with_hidden_held(
  plain: List<Match>,
  people: People,
  roster: Roster,
  held: [Hold],
  rows: [Entry],
  now: Moment,
  decision: Decision?,
) -> List<Match> {
  require plain.size == rows.size
  spec task = Task { people, roster, rows, decision }
  claim holds_hidden_matches(task, plain, result)
  claim if task.is_valid() and have_distinct_ids(held) and follow_names(task, plain) {
    every first: List<Match> {
      if keeps_holds(task, held, result, first) { has_hidden_doubts(task, plain, first) }
    }
  }

  hidden =
    List.filled_by(rows.size, at => hidden_match(people, roster, rows[at], plain[at], decision))
  if hidden.all(person_id => person_id is none) { return plain }

  var otherwise = with_holds_kept(plain, people, held, rows, decision)
  spec tried = otherwise
  hold_taken_emails(edit otherwise, people, roster, rows, now, decision)
  wary = List.filled_by(rows.size, at => {
    person_id = hidden[at] else return copy plain[at]
    :held(if otherwise[at] is :held(_, _) { :email_taken } else { :hidden_match }, [person_id])
  })

  prove holds_hidden_matches(task, plain, wary)
  prove every first: List<Match> {
    if task.is_valid()
        and have_distinct_ids(held)
        and follow_names(task, plain)
        and keeps_holds(task, held, wary, first) {
      has_hidden_doubts(task, plain, first)
    }
  } by {
    kept_holds_fit(task, held, plain, tried)
    kept_rows_were_new(task, held, wary, first)
    trial_is_alike(task, held, plain, wary, first, tried)
    prove every at, row in rows {
      if plain[at] is :person(_) {
        would_pass(task, plain, first, row) == (otherwise[at] is not :held(_, _))
      }
    } by {
      trial_tells(task, plain, first, tried, otherwise, at)
    }
  }

  wary
}

// Returns the person whom a personnel row is matched to, if personnel lists them and only the
// contractor list's values vouch for it.
fn hidden_match(
  people: People,
  roster: Roster,
  row: Entry,
  found: Match,
  decision: Decision?,
) -> Int? {
  spec task = Task { people, roster, rows: [], decision }
  claim result == if found is :person(id) and is_hidden(task, row, id) { id } else { none }

  :person(person_id) = found else return none
  if roster != :personnel or decision?.row_id == row.id { return none }
  shown = try person_in(people, person_id).personnel
  if shown.dropped_at is not none or shown.entry.id == row.id { return none }
  is_shown = shown.entry.email == row.email and matching.is_same_name(shown.entry.name, row.name)
  if is_shown { none } else { person_id }
}

// A held row doesn't become a newcomer just because its email now points to nobody. It goes on
// waiting for those of its candidates who have no other row.
fn with_holds_kept(
  matches: [Match],
  people: People,
  held: [Hold],
  rows: [Entry],
  decision: Decision?,
) -> List<Match> {
  require matches.size == rows.size
  claim result.size == rows.size and every at, found in result {
    found == matches[at] or (matches[at] is :newcomer and found is :held(_, _))
  }

  claim if have_distinct_ids(held) {
    every roster: Roster {
      keeps_holds(Task { people, roster, rows, decision }, held, matches, result)
    }
  }

  var place_of = Map<Text, Int>()
  for place, hold in held {
    invariant every id, at in place_of { 0 <= at < place and held[at].entry.id == id }
    invariant every at in 0..place { place_of.has(held[at].entry.id) }

    place_of[hold.entry.id] = place
  }

  matched = Set.of(matches.filter_map(found => if found is :person(id) { id } else { none }))
  prove every id: Int { matched.has(id) == matches.has(:person(id)) }
  List.filled_by(rows.size, at => {
    row = rows[at]
    if matches[at] is not :newcomer or decision?.row_id == row.id { return copy matches[at] }
    hold = held[place_of.get(row.id) else return :newcomer]
    if hold.entry.email != row.email and respelled(hold.entry.email) != row.email {
      return :newcomer
    }

    left = hold.candidates.filter(id => people.has(id) and not matched.has(id))
    if left.is_empty() { :newcomer } else { :held(hold.doubt, left) }
  })
}

// An older build may have spelled a held row's email another way. This is never none, but being
// optional lets the rules call it.
fn respelled(email: Text) -> Text? { snapshots.tidy_email(email) }
