# Reviews

## 2027-01-07, at fb02db9
One bug was found. The built program was run on Postgres 15, with four cores.

### Bug: the admin can't replace an importer's token while large uploads are queued
**Input.** Run two copies on one database, and issue the contractor list a token. Make four snapshots
of 100,000 rows and 33 MB, each with ten groups a row and with ids and emails of its own. With that
token, send each over and over, two at a time to each copy. Meanwhile, as the admin, send
`POST /sources/contractor/token`.

**The right answer** is 201, after which the old token gets 401. That's the only way to stop a token
that has leaked. README.md says that anyone's token can be replaced, and every one of these uploads is
within its limits.

**What it did.** Four tries in a row each waited 30 s and got 503 "it can't be done now". The old
token still worked, and 13 of its uploads were applied in about three minutes, each dropping 100,000
people. The uploads waited up to 60 s for their turns, and none was refused.

It also happens on one copy, with no attacker. Each list sent two such snapshots at once, the admin
asked 3 s later, and got 503 after 30 s. With quicker uploads it got 201 after 29 s.

### For the owner to decide
Each of these was seen, and README.md or NOTES.md allows it. They're worst first. A row is written as
(id, name, email).

1. **A held row brings a leaver back, past the brake.** Ann (p1) has left, Zed is a contractor, and
   personnel's limit is 0. Personnel hires Zed under the old id: (p1, Zed, zed@). The row is held as
   `email_taken`, but the upload gets 200 with `reactivated` 1. Ann is active again with her groups, and
   her token works. The admin can only match the row to Ann, since Zed or a new person gets 409.
2. **One decision can replace a whole list, past the brake.** With a limit of 0, p1 to p5 each get the
   next person's name and email, and p5 gets a contractor's. All five rows are held, and the upload gets
   200. Matching p5's hold then replaces all five people, with no report, and the reply names only one.
3. **An importer can empty its list by reversals, past the brake.** With a limit of 0, an empty snapshot
   gets 202, but reversing the list's only upload removes everyone. If it then sends (p1, Zed, ann@),
   that counts as `created`, yet Zed has Ann's person id, the phone that she set and her token.
4. **A name and then an email replace someone.** With a limit of 0, (p1, Zed, ann@) and then
   (p1, Zed, zed@) both go through, and Ann's token opens Zed's profile. The last ticket accepts this.
5. **Someone whose row is held can be deactivated.** Contractor (c1, Robert, bob@) is hired as
   (p5, Bob, bob@), which is held. When the contractor list drops him, he's locked out until the admin
   decides, though personnel is sending his row. SPEC.md has people stay active while any source lists them.
6. **A corrected upload doesn't bring back own edits.** Personnel creates (p1, Ann, an@), and she sets her
   phone. It reverses that and sends (p1, Ann, ann@). She's a new person, without her phone or her token.
7. **One person can become two, and they can't be merged.** Personnel changes Ann's email, and the
   contractor list then sends her with the old one. Or she's on both lists under different emails, and
   personnel reverses the upload that created her and sends it again. Neither row is held.
8. **Two active people can share an email, with no hold.** Di takes ann@ after Ann has left or changed
   hers. Then Ann returns, or the change is reversed.
9. **Colleagues don't see a manager who has left,** though the ticket makes no exception for one. This is
   the open question in NOTES.md.

### What else was tried, with no bug found
- Odd text and JSON in rows, filters, cursors, limits and `PATCH /me`, paging through the longest group
  names, strangers, and a colleague on the other callers' routes.
- 4,300 random uploads, approvals, decisions and reversals among a few people who share ids, names and
  emails. Repeats changed nothing, reports matched their previews, reversals restored their list alone,
  and each manager had the id that was named.
- Two copies starting at once, a kill during an upload and its retry on the other copy, idempotency keys,
  people's reads and edits during large uploads, and 800 requests at once from one colleague.
- Dropping, reactivating and holding 100,000 people each, through a preview, the brake and a reversal. It
  took up to 27 s and 1.8 GiB, and its report had 153 MB. A preview with a million candidates who had
  full rows also worked, but they took nearly 2 KB each, and the server reached 2.1 GiB.
- 1,200 random steps with lists of 30,000 people, while Postgres's statistics were out of date. The worst
  that this led to was `GET /people` taking 3.6 s, just after a large upload that followed a reversal.

## 2027-01-07, second review, at 51a63c7
One new bug was found. The built program was run on Postgres 15, with four cores. The code hasn't
changed since the review above, so that one's bug is still open too.

### Bug: rows that the contractor list has dropped can make every personnel upload fail
**Input.** Start with no limits. Personnel sends 100,000 rows (p`i`, Name `i`, u`i`@), which is 6 MB.
With its own token, the contractor list then sends 56 snapshots, each with the next 1,600 of those
people as (c`i`, Name `i`, u`i`@), and with 100 groups of 200 ASCII characters in every row. Each is
valid, gets 200 and drops the people of the one before. Then it sends an empty snapshot, so it lists
nobody. Now personnel sends its list without the last two people.

A directory of 10,000 is enough if each group is two digits and 198 of U+1D160. That takes 22
snapshots of 400 people, which were sent in a little over two minutes.

**The right answer** is 200 with `deactivated` 2. The snapshot is well within README.md's limits, and
README.md says that each valid one is accepted. Its warnings about memory, and NOTES.md's, are about
leavers and holds, and there are none here. One importer shouldn't be able to stop the other's list.

**What it did.** It gave 500, "this needs more than a request's memory limit". So did every other
personnel snapshot that was tried, even an empty one, and a preview got 507. So personnel can't add,
change or deactivate anyone. In the smaller directory, the person who was left out stayed active, and
their token still worked. Replacing the contractor list's token didn't help there, and `GET /groups`
showed none of those groups. It cleared once that list's empty snapshot and its last large one had
been reversed.

It takes a hostile or badly broken importer who knows people's names and emails. Piling up ten million
memberships in this way did no harm when the groups' names had 28 characters.

### Another way into the first review's bug
With the admin's token, as in README.md's example, start an upload of 30 MB to each list, each
arriving at 4 Mbit/s. `POST /people/1/token` then waited 30 s and got 503, though no upload had begun
to be applied. So a person's token is affected too, and a fix should be tried against this as well.

### For the owner to decide
Each of these was seen, and the review above doesn't list it. They're worst first.

1. **Someone who has left keeps their access if a new hire gets their email.** Personnel replaces
   (p1, Ann Lee, ann@) with (p2, Ann Ng, ann@). The row is held, and until the admin decides, Ann Lee
   is active, in `payroll`, and her token works. The counts only say `held` 1, even with a limit of 0.
2. **The contractor list can put any employee in any group, and keep them active.** It sends Ann's name
   and email with the group `admins`, which is applied with no hold and no risk. When personnel drops
   her, that counts as `updated`, and she keeps her token and that group.
3. **A held row doesn't take away a group.** Personnel takes Ann out of `payroll`, in a row that also
   gives her a contractor's email. The row is held, and she's still listed in `payroll`.
4. **The brake lets some bad exports through.** With a limit of 0, one that had lost every group, title
   and manager got 200, as did one whose emails had all slipped by a row. With a limit of 1, five
   uploads in a row emptied a list of five.
5. **An importer can probe the other list by previews,** which save nothing. For each email that it
   guesses, the contractor importer learns whether it's nobody's, a current person's or one that was
   dropped, with the person's id, and whether a guessed name is right. Colleagues can't see leavers.
6. **Three harmless spellings refuse a whole snapshot:** `"groups": [""]`, `"groups": null`, and a title
   of 200 characters and a space. NOTES.md says that a blank is the same as no value, and that spaces
   around one are ignored. The reply does name the row and the field.

### What else was tried, with no bug found
- Bodies that arrive slowly, and a token that's replaced while its preview is still arriving, which
  gets 401. One idempotency key on both lists. Database connections cut partway through a large upload.
- Snapshots of about 32 MiB whose text is costly to tidy or grows when it's tidied, through uploads,
  the brake, approval and reports. None took over 7 s, and the largest report had 199 MB.
- Both importers uploading and previewing the largest snapshots while six colleagues read and edited,
  on four cores, on one, and with 3 GB of memory. No request failed, and no colleague waited 5 s.
- A small directory that suddenly gets 100,000 people, and 449 random uploads and reversals of 0, 60
  or 100,000 people while Postgres's statistics were out of date. No read took over 4 s.
- With 100,000 people, a decision took 0.7 s, and paging through everyone 14 s. Paging through
  `GET /groups` took 31 s for 15,000 groups, and 86 s for 100,000.
