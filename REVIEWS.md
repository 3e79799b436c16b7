# Reviews

## 2027-01-07, at fb02db9
One bug was found. The built program was run on Postgres 15, with four cores.

### Bug: the admin can't replace an importer's token while large uploads are queued
**Input.** Run two copies on one database, and issue the contractor list a token. Make four snapshots
of 100,000 rows and 33 MB, each with ten groups a row and with ids and emails of its own. With that
token, send each over and over, two at a time to each copy. Meanwhile, as the admin, send
`POST /sources/contractor/token`.

**The right answer** is 201, after which the old token gets 401. That's the only way to stop a token
that has leaked. README.md says that anyone's token can be replaced, and every one of these uploads is
within its limits.

**What it did.** Four tries in a row each waited 30 s and got 503 "it can't be done now". The old
token still worked, and 13 of its uploads were applied in about three minutes, each dropping 100,000
people. The uploads waited up to 60 s for their turns, and none was refused.

It also happens on one copy, with no attacker. Each list sent two such snapshots at once, the admin
asked 3 s later, and got 503 after 30 s. With quicker uploads it got 201 after 29 s.

### For the owner to decide
Each of these was seen, and README.md or NOTES.md allows it. They're worst first. A row is written as
(id, name, email).

1. **A held row brings a leaver back, past the brake.** Ann (p1) has left, Zed is a contractor, and
   personnel's limit is 0. Personnel hires Zed under the old id: (p1, Zed, zed@). The row is held as
   `email_taken`, but the upload gets 200 with `reactivated` 1. Ann is active again with her groups, and
   her token works. The admin can only match the row to Ann, since Zed or a new person gets 409.
2. **One decision can replace a whole list, past the brake.** With a limit of 0, p1 to p5 each get the
   next person's name and email, and p5 gets a contractor's. All five rows are held, and the upload gets
   200. Matching p5's hold then replaces all five people, with no report, and the reply names only one.
3. **An importer can empty its list by reversals, past the brake.** With a limit of 0, an empty snapshot
   gets 202, but reversing the list's only upload removes everyone. If it then sends (p1, Zed, ann@),
   that counts as `created`, yet Zed has Ann's person id, the phone that she set and her token.
4. **A name and then an email replace someone.** With a limit of 0, (p1, Zed, ann@) and then
   (p1, Zed, zed@) both go through, and Ann's token opens Zed's profile. The last ticket accepts this.
5. **Someone whose row is held can be deactivated.** Contractor (c1, Robert, bob@) is hired as
   (p5, Bob, bob@), which is held. When the contractor list drops him, he's locked out until the admin
   decides, though personnel is sending his row. SPEC.md has people stay active while any source lists them.
6. **A corrected upload doesn't bring back own edits.** Personnel creates (p1, Ann, an@), and she sets her
   phone. It reverses that and sends (p1, Ann, ann@). She's a new person, without her phone or her token.
7. **One person can become two, and they can't be merged.** Personnel changes Ann's email, and the
   contractor list then sends her with the old one. Or she's on both lists under different emails, and
   personnel reverses the upload that created her and sends it again. Neither row is held.
8. **Two active people can share an email, with no hold.** Di takes ann@ after Ann has left or changed
   hers. Then Ann returns, or the change is reversed.
9. **Colleagues don't see a manager who has left,** though the ticket makes no exception for one. This is
   the open question in NOTES.md.

### What else was tried, with no bug found
- Odd text and JSON in rows, filters, cursors, limits and `PATCH /me`, paging through the longest group
  names, strangers, and a colleague on the other callers' routes.
- 4,300 random uploads, approvals, decisions and reversals among a few people who share ids, names and
  emails. Repeats changed nothing, reports matched their previews, reversals restored their list alone,
  and each manager had the id that was named.
- Two copies starting at once, a kill during an upload and its retry on the other copy, idempotency keys,
  people's reads and edits during large uploads, and 800 requests at once from one colleague.
- Dropping, reactivating and holding 100,000 people each, through a preview, the brake and a reversal. It
  took up to 27 s and 1.8 GiB, and its report had 153 MB. A preview with a million candidates who had
  full rows also worked, but they took nearly 2 KB each, and the server reached 2.1 GiB.
- 1,200 random steps with lists of 30,000 people, while Postgres's statistics were out of date. The worst
  that this led to was `GET /people` taking 3.6 s, just after a large upload that followed a reversal.
