# Notes

## Open questions about the spec
None.

## Rules that must always hold
1. Uploading the same snapshot twice changes nothing the second time.
2. A source never overwrites a field that another source owns.
3. A person stays active while any source lists them.
4. Nobody is mistaken for someone else: an identifier keeps its person when emails change or are
   swapped, and a doubtful row waits for an administrator.
5. Reversing an upload puts its list back as it was, and loses nothing that another source supplied.
6. Each value on a profile came from the source that's shown beside it.
7. An importer changes only its own list, and a person only their own profile.
8. A colleague can't find out what's in a leaver's profile or a held row, or an email that a profile
   doesn't show.
9. Once a token has been replaced, nothing more is saved with it, even by a request that was waiting.
10. A held row never becomes a new person without the administrator, while it has the same id and
    email and one of its candidates is in the directory with no other row.
11. Leavers whom a snapshot doesn't concern never change its answer.
12. Contractor values that a profile doesn't show never give it to a new personnel id, without the
    administrator.
13. No upload drops or replaces more people than its list's limit, unless the administrator approved
    exactly those changes.
14. If nothing else happens in between, an upload does just what its preview said.
15. A report never shows the other list's values or anyone's own edits.
16. A manager who is shown is the person who has that personnel id now, whatever has happened to
    emails.
17. Managers never affect who is matched, held or active.
18. A held row never brings anyone back.
19. Nobody is replaced, even by a decision, unless a report counted that row as at risk. Holds that
    were waiting before holds had risks are excepted.
20. One list's groups, titles and other such values, current or dropped, never make the other list's
    uploads fail.

## Other rules
- Personnel owns the name, email, title, department and manager of anyone it lists, and the
  contractor list owns those of anyone else. So when a contractor is hired, those five pass to
  personnel. The contractor list always owns the agency. People own their preferred name and
  location, and their phone once they've set one.
- An identifier is trusted. An email is trusted only if it points to one current person, whose name
  agrees. If personnel lists them, a personnel row has to agree with personnel's own values.
- Emails needn't be unique. A row that would take someone else's is held, but two people can end up
  sharing one.
- A list's uploads are reversed newest first.
- `weiß@` and `weiss@` are two addresses. A list that spells an email both ways over time is still
  matched by its ids.
- A hold's candidates aren't limited, and each is read. A million leavers have been tried as one
  snapshot's candidates, but far more would pass a request's 2 GiB.
- An email that was saved with a stray dot doesn't match until its list sends that person again,
  which for a leaver may be never. Until then, `İPEK@` finds them neither in a filter nor from a row
  with an unknown id, which makes a new person.
- A snapshot with a bad row, or with two rows that share an id or an email, is refused whole. No
  value may have a NUL. The refusal names the row and the field.
- An empty snapshot drops everyone from its list.
- Spaces around a value are ignored, and a blank is the same as no value. Emails and group names are
  put in lower case, also in a filter, and otherwise keep their letters. `İ` becomes a plain `i`,
  whether it's typed as one character or two. An id's case counts.
- A value's length is counted without the spaces around it, in own edits too. `"groups": null` means
  no groups. A blank group is left out. It's one of the 100 that a row may send, but not one of a
  snapshot's million memberships. A null among the groups is refused.
- A value that an older build spelled another way is mended by its list's next upload. A hold or a
  removed person is still known by the row that it came from.
- Names agree if they differ only in case, so `Weiß` agrees with `WEISS`. Accents count, but not
  whether one was typed as one character or two. In a name, `ı` and `İ` aren't paired with `I` and `i`.
- An agency in a personnel row is accepted, and never shown on a profile. A contractor's agency goes
  once only personnel lists them.
- Leavers are kept for ever. An upload or a decision reads only those whom a row or a hold concerns.
- A leaver's profile keeps the values of the last list that had them, and has no groups.
- A dropped person's id stays theirs, and brings them back once its row is applied. If an unknown id
  is matched to someone who had another in that list, it replaces the old one.
- A returning person's row is held as `email_taken` if another active person would have its email
  afterward, even one that was once theirs. That includes someone whom the other list kept active,
  unless their profile's email wouldn't change.
- While a row is held, its list doesn't drop the people that it may be.
- A held row puts nobody on its list, so the other list can deactivate its candidate.
- A row that was never held, with an email that someone has just given up, makes a new person.
- A held row with a known id leaves its person as they were: listed with the values that they had, or
  dropped. Anyone whom an older build brought back by a held row counts as listed.
- A list's holds are worked out again at each of its uploads and decisions, and not at the other
  list's. A hold that changes gets a new id.
- A held row with an unknown id, whose email now points to nobody, stays held with the same doubt
  while its list sends that id and email. It keeps the candidates who are still in the directory,
  leavers included, and to whom no other row is matched by id, email or decision. With none left, or
  if its email points to somebody, it's treated as a fresh row.
- A row that's held as `hidden_match` isn't matched, so it takes no candidate from another hold.
- A held row can be matched to anyone who has no other row in that list. A row with a known id can
  only be matched to that id's person. Two existing people can't be merged.
- Two active people share an email only if the admin accepts that, or if an email that someone had
  comes back: by a reversal, or when the contractor list takes over their profile.
- In an upload's counts, `updated` includes someone who joins or leaves that list but stays active.
  `held` is all of the list's rows that are waiting. Later decisions don't alter the counts.
- A snapshot that changes nothing isn't recorded as an upload.
- Reversing an upload also undoes the decisions on that list's holds that were made since.
- A reversal removes anyone whom it leaves on neither list, even as a leaver. If the id and email that
  they were created from are uploaded again as someone new, they get back their person id, own edits
  and token. If several removed people were created from those, it's the last to be removed.
- A reversal remembers only the row that a removed person was created from. So sending a reversed
  snapshot again can make a second person, if the other list has them under another email.
- A person's token is refused while they're inactive, and works again if they're reactivated.
  It can be replaced at any time, even while a reversal has removed them.
- On each copy of the server, a token has two reads and two writes running at once. Its others wait,
  for 30 seconds at most.
- Replacing a token isn't one of those writes. It waits at most for the upload, decision or reversal
  that's being applied, however many are queued or arriving, on any copy. Each copy runs two
  replacements at once of each list's token, and two of people's. Any others wait for those, and so
  may wait for a further upload.

### Managers
- A row's `manager` is an id in the personnel list, whichever list sends it. It's checked and tidied
  like a title, its case counts, and it needn't be anyone's yet.
- A profile has no `manager` if its owner's row gives none, or an id that's nobody's, or the person's
  own. The other list's row never stands in. Two people may manage each other.
- A manager whom personnel has dropped still has their id. Everyone sees them while the contractor
  list keeps them active. Once they're a leaver, `manager` is left out for all but the admin, even on
  a person's own profile.
- A held row's manager isn't shown until the row is applied, and a held row with an unknown id is
  nobody's manager.
- A row whose `manager` changes is `updated`, with no risk. Someone whose row is the same isn't
  counted, whatever happens to their manager. Holds and reports show the row's `manager` as an id.

### Reports and the brake
- A report has a change for each person who is counted, in byte order of their row's id afterward, or
  else of the one that's dropped. Its holds are all of the list's that wait afterward, in that order.
- A change's `before` is this list's last row for the person, even if it had dropped them. Someone who
  is created has no `person_id`, even in an upload's report, and even if they get an old one back.
- A change's risk is `dropped` if the list drops the person, even if the other keeps them active. It's
  `replaced` if their id stays, their email changes and the names don't agree. Emails are compared as
  the report shows them, so mending a stray dot changes one. Changing a name in one upload and the
  email in the next isn't `replaced`.
- A hold's risk is `replaced` if its id is known, even as a leaver's, and its email and name would
  replace that list's last applied row for the person. It has none if the list already holds a row
  with exactly that id, name and email. A held row that a later upload applies is counted again.
- A held row with an unknown id has no risk, though the administrator can match it to someone who has
  another name and email. Only reports show a hold's risk, and those kept from before have none.
- A preview refuses what an upload would, and saves nothing.
- An upload's report stays as it was when it was applied. Uploads from before reports have none.
- A list starts with no limit. An upload with more changes and holds at risk than the limit becomes
  the list's pending snapshot, whoever sends it, and lists or holds nobody until it's approved.
- Decisions and reversals are never braked, and leave a pending snapshot where it is. A decision works
  on the last snapshot that was applied. It can drop people whom that one's holds had kept as they
  were, and who so weren't at risk in its report.
- A list's next valid upload discards its pending snapshot or takes its place, even if it changes
  nothing. Issuing the list a token discards it too, even the first. Changing the limit doesn't.
- A pending snapshot's report is worked out against the directory as it is now. Its seal depends on
  that report alone, and approving it takes the seal that it has at that moment.
- An approved snapshot is an ordinary upload, so it isn't recorded if it no longer changes anything.
  It's not pending again if it's reversed.
