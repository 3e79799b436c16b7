// Holds rows that matching by id and email alone would let through.
part of plans

// Holds each hidden match. One that would be held anyway, for taking an email, has that as its
// doubt.
fn with_hidden_held(
  plain: List<Match>,
  people: People,
  roster: Roster,
  held: [Hold],
  rows: [Entry],
  now: Moment,
  decision: Decision?,
) -> List<Match> {
  hidden =
    List.filled_by(rows.size, at => hidden_match(people, roster, rows[at], plain[at], decision))
  if hidden.all(person_id => person_id is none) { return plain }

  var otherwise = with_holds_kept(plain, people, held, rows, decision)
  hold_taken_emails(edit otherwise, people, roster, rows, now, decision)
  List.filled_by(rows.size, at => {
    person_id = hidden[at] else return copy plain[at]
    :held(if otherwise[at] is :held(_, _) { :email_taken } else { :hidden_match }, [person_id])
  })
}

// Returns the person whom a personnel row is matched to, if personnel lists them and only the
// contractor list's values vouch for it.
fn hidden_match(
  people: People,
  roster: Roster,
  row: Entry,
  found: Match,
  decision: Decision?,
) -> Int? {
  :person(person_id) = found else return none
  if roster != :personnel or decision?.row_id == row.id { return none }
  shown = try person_in(people, person_id).personnel
  if shown.dropped_at is not none or shown.entry.id == row.id { return none }
  is_shown = shown.entry.email == row.email and matching.is_same_name(shown.entry.name, row.name)
  if is_shown { none } else { person_id }
}

// A held row doesn't become a newcomer just because its email now points to nobody. It goes on
// waiting for those of its candidates who have no other row.
fn with_holds_kept(
  matches: [Match],
  people: People,
  held: [Hold],
  rows: [Entry],
  decision: Decision?,
) -> List<Match> {
  var place_of = Map<Text, Int>()
  for place, hold in held { place_of[hold.entry.id] = place }

  matched = Set.of(matches.filter_map(found => if found is :person(id) { id } else { none }))
  List.filled_by(rows.size, at => {
    row = rows[at]
    if matches[at] is not :newcomer or decision?.row_id == row.id { return copy matches[at] }
    hold = held[place_of.get(row.id) else return :newcomer]
    if hold.entry.email != row.email and respelled(hold.entry.email) != row.email {
      return :newcomer
    }

    left = hold.candidates.filter(id => people.has(id) and not matched.has(id))
    if left.is_empty() { :newcomer } else { :held(hold.doubt, left) }
  })
}

// An older build may have spelled a held row's email another way. This is never none, but being
// optional lets the rules call it.
fn respelled(email: Text) -> Text? { snapshots.tidy_email(email) }
