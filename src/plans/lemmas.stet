// Steps toward the claims on `plan`.
part of plans

proof fn right_matches_fit(task: Task, first: [Match]) {
  require task.is_valid(), are_right_matches(task, first)
  claim fit_together(task, first)
}

proof fn held_matches_fit(task: Task, first: [Match], matches: [Match]) {
  require task.is_valid(), are_settled(task, first, matches)
  claim fit_together(task, matches)

  right_matches_fit(task, first)
  prove every at, found in matches {
    every person_id: Int { is_about(found, person_id) == is_about(first[at], person_id) }
  }
}
