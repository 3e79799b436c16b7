# Notes

## Open questions about the spec
None.

## Rules that must always hold
1. Uploading the same snapshot twice changes nothing the second time.
2. A source never overwrites a field that another source owns, and each value on a profile came from
   the source that's shown beside it.
3. A person stays active while any source lists them.
4. Nobody is mistaken for someone else. An identifier keeps its person when emails change or are
   swapped, and a doubtful row waits for the administrator. So without the administrator:
   - A held row never becomes a new person, while it has the same id and email and one of its
     candidates is in the directory with no other row.
   - Contractor values that a profile doesn't show never give it to a new personnel id.
5. A held row never brings anyone back.
6. Reversing an upload puts its list back as it was, and loses nothing that another source supplied.
7. An importer changes only its own list, and a person only their own profile.
8. A colleague can't find out what's in a leaver's profile or a held row, or an email that a profile
   doesn't show.
9. Once a token has been replaced, nothing more is saved with it, even by a request that was
   waiting.
10. An upload doesn't depend on what doesn't concern it. Other leavers never change its answer, and
    the other list's groups, titles and other such values, current or dropped, never make it fail.
11. No upload drops or replaces more people than its list's limit, unless the administrator approved
    exactly those changes. Nobody is replaced, even by a decision, unless a report counted that row
    as at risk. Holds that were waiting before holds had risks are excepted.
12. If nothing else happens in between, an upload does just what its preview said.
13. A report never shows the other list's values or anyone's own edits.
14. A manager who is shown is the person who has that personnel id now, whatever has happened to
    emails. Managers never affect who is matched, held or active.

## Other rules
These are the ones that neither SPEC.md nor README.md gives.

### Values
- Spaces around a value are ignored, and don't count toward its length, in own edits too. A blank is
  the same as no value. No value may have a NUL.
- `"groups": null` means no groups, but a null among the groups is refused. A blank group is left
  out. It's one of the 100 that a row may send, but not one of a snapshot's million memberships.
- Emails and group names are put in lower case, also in a filter, and otherwise keep their letters.
  So `weiß@` and `weiss@` are two addresses. `İ` becomes a plain `i`, whether it's typed as one
  character or two. An id's case counts, also as a `manager`.
- Names agree if they differ only in case, so `Weiß` agrees with `WEISS`. Accents count, but not
  whether one was typed as one character or two. In a name, `ı` and `İ` aren't paired with `I` and
  `i`.

### Profiles
- An agency in a personnel row is accepted, and never shown on a profile. A contractor's agency goes
  once only personnel lists them.
- A leaver's profile keeps the values of the last list that had them, and has no groups.
- Two people may manage each other. A manager whom personnel has dropped still has their id, and
  everyone sees them while the contractor list keeps them active.
- A person's token is refused while they're inactive, and works again if they're reactivated. It can
  be replaced at any time, even while a reversal has removed them.

### Holds and decisions
- A list's holds are worked out again at each of its uploads and decisions, and not at the other
  list's. A hold that changes gets a new id.
- A returning person's row is held as `email_taken` even if that email was once theirs. That
  includes someone whom the other list kept active, unless their profile's email wouldn't change.
- A held row with an unknown id, whose email now points to nobody, stays held with the same doubt
  while its list sends that id and email. It keeps the candidates who are still in the directory,
  leavers included, and to whom no other row is matched by id, email or decision. A `hidden_match`
  doesn't count as matched. With no candidate left, or if its email points to somebody, it's treated
  as a fresh row.
- A held row can be matched to anyone who has no other row in that list. A row with a known id can
  only be matched to that id's person.
- If an unknown id is matched to someone who had another in that list, it replaces the old one.
  Until then it's nobody's id, so it names no manager.
- A decision works on the last snapshot that was applied, and not on a pending one.

### Reversals
- A reversal removes anyone whom it leaves on neither list, even as a leaver. If the id and email
  that they were created from are uploaded again as someone new, they get back their person id, own
  edits and token. If several removed people were created from those, it's the last to be removed.

### Counts and reports
- `updated` counts someone whose row changes in any value, and someone who joins or leaves that list
  but stays active. A person whose row is the same isn't counted, whatever happens to their manager.
  `held` is all of the list's rows that are waiting. Later decisions don't alter an upload's counts.
- A report's changes are in byte order of their row's id afterward, or else of the one that's
  dropped. Its holds are in that order too.
- A change's `before` is this list's last applied row for the person, even if it had dropped them.
  Someone who is created has no `person_id`, even in an upload's report, and even if they get an old
  one back.
- Holds and reports show a row's `manager` as the id that it gave.
- Only reports show a hold's risk. A held row that a later upload applies is counted as at risk
  again.

### Pending snapshots
- A list's next valid upload discards its pending snapshot or takes its place, even if it changes
  nothing. Issuing the list a token discards it too, even the first. Changing the limit, a decision
  and a reversal all leave it pending.
- A seal depends on its report alone, and an approval needs the seal that the report has at that
  moment.
- An approved snapshot is an ordinary upload, so it isn't recorded if it no longer changes anything.
  It's not pending again if it's reversed.

### What older builds saved
- A value that an older build spelled another way is mended by its list's next upload. A hold or a
  removed person is still known by the row that it came from.
- An email that was saved with a stray dot doesn't match until its list sends that person again,
  which for a leaver may be never. Until then, `İPEK@` finds them neither in a filter nor from a row
  with an unknown id, which makes a new person. Mending the dot counts as a change of email for a
  risk.
- Anyone whom an older build brought back by a held row counts as listed.
- An upload from before reports has a null `report`, and a report from before holds had risks shows
  none for them.
