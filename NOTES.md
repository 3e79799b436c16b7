# Notes

## Open questions about the spec
- **Who owns which field?** The spec doesn't say. Personnel owns the name, email, title and
  department of anyone it lists, and the contractor list owns those of anyone else. So when a
  contractor is hired, those four pass to personnel. The contractor list always owns the agency.
  People own their preferred name and location, and their phone once they've set one.
- **Which matches are doubtful?** An identifier is trusted. An email is trusted only if it points
  to one current person, whose name agrees.
- **Must emails be unique?** The spec doesn't ask for it, and insisting would sometimes keep a listed
  person inactive, or block a reversal. So a row that would take someone else's email is held, but
  two people can end up sharing one.
- **Can any upload be reversed?** A snapshot replaces the one before it, so a list's uploads are
  reversed newest first.

## Rules that must always hold
1. Uploading the same snapshot twice changes nothing the second time.
2. A source never overwrites a field that another source owns.
3. A person stays active while any source lists them.
4. Nobody is mistaken for someone else: an identifier keeps its person when emails change or are
   swapped, and a doubtful row waits for an administrator.
5. Reversing an upload puts its list back as it was, and loses nothing that another source supplied.
6. Each value on a profile came from the source that's shown beside it.
7. An importer changes only its own list, and a person only their own profile.
