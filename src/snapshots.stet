// Checks an uploaded list, and gives each value one spelling so that rows can be compared.
import error
import json { Json }
import unicode
import server/account
import ./matching
import ./people { Entry }

const max_rows = 100_000
const max_memberships = 1_000_000  // A group takes far more memory than its bytes in the body.

type Storable = Text where not it.has('\0'), "can't have a NUL character"

pub type Words = Storable
  where unicode.trim(it).char_count() <= 200, "must have at most 200 characters"

type Name = Words where not is_blank(it), "can't be blank"
type Email = Text where is_email(it), "isn't an email address"
type Groups = List<Words> where it.size <= 100  // Blank ones count here, and are then left out.

data SentRow is Json {
  id: Name,
  name: Name,
  email: Email,
  title: Words? = none,
  department: Words? = none,
  agency: Words? = none,
  phone: Words? = none,
  manager: Words? = none,
  groups: Groups? = none,
}

type SentRows = List<SentRow> where it.size <= max_rows

// `rows` has no default, since an empty list drops everyone.
pub data Snapshot is Json { rows: SentRows }

fn is_blank(text: Str) -> Bool { unicode.trim(text).is_empty() }

fn is_email(text: Str) -> Bool { account.is_email(unicode.trim(text)) }

pub fn tidy_email(text: Str) -> Text { lower_case(text) }

pub fn tidy_group(text: Str) -> Text { lower_case(text) }

// The result is shown, so it can't be a `name_key`. That would turn ß into ss, and so give someone
// another address. A dot ends a word here, which decides whether Σ becomes σ or ς.
fn lower_case(text: Str) -> Text {
  lower = unicode.trim(text).split('.').map(word => unicode.lower(word)).join(".")
  unicode.nfc(without_dots_on_i(lower))
}

// Unicode's lower case of İ is an i and a combining dot, which may come after another accent.
fn without_dots_on_i(take text: Text) -> Text {
  if not text.contains("\u{307}") { return text }
  var plain = "", is_on_i = false
  for c in unicode.nfd(text).chars {
    is_on_i = c == 'i' or (is_on_i and unicode.category(c) == :nonspacing_mark)
    if not (is_on_i and c == '\u{307}') { plain.push_char(c) }
  }

  plain
}

// A blank value is the same as none.
pub fn tidy_value(text: Str?) -> Text? {
  trimmed = unicode.trim(try text)
  if trimmed.is_empty() { none } else { copy trimmed }
}

fn SentRow.sent_groups(self) -> [Words] {
  if @groups is some(sent) { sent } else { [] }
}

fn SentRow.tidy(self) -> Entry {
  var groups =
    @sent_groups().filter_map(group => if is_blank(group) { none } else { tidy_group(group) })
  groups.sort()
  groups.dedup()
  Entry {
    id: unicode.trim(@id),
    name: unicode.trim(@name),
    email: tidy_email(@email),
    title: tidy_value(@title),
    department: tidy_value(@department),
    agency: tidy_value(@agency),
    phone: tidy_value(@phone),
    manager: tidy_value(@manager),
    groups,
  }
}

// A snapshot that gives one id or email to two rows contradicts itself, so none of it is used.
pub fn Snapshot.entries(self) -> List<Entry> {
  claim if succeeds { result.size == @rows.size and matching.are_distinct(result) }

  if @rows.sum(row => row.sent_groups().count(group => not is_blank(group))) > max_memberships {
    fail error.bad_request("The rows have over a million groups in all.", code: "too_many_groups")
  }

  entries = @rows.map(row => row.tidy())
  var ids = Set<Text>(), emails = Set<Text>()
  for at, entry in entries {
    invariant every i in 0..at { ids.has(entries[i].id) and emails.has(entries[i].email) }
    invariant every j in 0..at {
      every i in 0..j {
        entries[i].id != entries[j].id and entries[i].email != entries[j].email
      }
    }

    if not ids.add(entry.id) {
      fail error.with_field(
        error.bad_request("An earlier row has this id.", code: "repeated_id"),
        "rows[{at}].id",
      )
    }

    if not emails.add(entry.email) {
      fail error.with_field(
        error.bad_request("An earlier row has this email.", code: "repeated_email"),
        "rows[{at}].email",
      )
    }
  }

  entries
}
