// Holds rows that matching by id and email alone would let through.
part of plans

// A held row doesn't become a newcomer just because its email now points to nobody. It goes on
// waiting for those of its candidates who have no other row.
fn keep_holds(
  edit matches: List<Match>,
  people: People,
  held: [Hold],
  rows: [Entry],
  decision: Decision?,
) {
  var place_of = Map<Text, Int>()
  for place, hold in held { place_of[hold.entry.id] = place }

  matched = Set.of(matches.filter_map(found => if found is :person(id) { id } else { none }))
  for at, row in rows {
    if matches[at] is not :newcomer or decision?.row_id == row.id { continue }
    hold = held[place_of.get(row.id) else continue]
    if hold.entry.email != row.email { continue }
    left = hold.candidates.filter(id => people.has(id) and not matched.has(id))
    if not left.is_empty() { matches[at] = :held(hold.doubt, left) }
  }
}
