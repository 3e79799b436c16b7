// A staff directory that's fed by a personnel list, a contractor list and people's own edits. Any
// number of copies can share the database. NOTES.md lists the rules that must always hold, and
// README.md says what checks each.

import cores
import keys
import settings
import system
import server/config
import server/db { Db, Tx }
import server/http
import server/slots { Slots }
import ./access { Bearer, Role }
import ./brake
import ./database
import ./directory
import ./holds
import ./profiles
import ./tokens
import ./turns
import ./uploads

// Nothing changes a list without first waiting for its turn, in the same transaction.
claim before directory.save(_, _, _, _) inside db.change { turns.take_turn returned _ }
claim before directory.undo(_, _, _) inside db.change { turns.take_turn returned _ }
claim before directory.latest_upload(_, _) inside db.change { turns.take_turn returned _ }
claim before brake.keep_pending(_, _, _) inside db.change { turns.take_turn returned _ }

// Nor does it read a list before that. Only a transaction that can't write reads without a turn.
claim before directory.concerned(_, _, _, _, _) inside db.change, db.snapshot {
  turns.take_turn returned _ or turns.look_without_turn returned _
}

claim before directory.held_rows(_, _) inside db.change, db.snapshot {
  turns.take_turn returned _ or turns.look_without_turn returned _
}

claim before turns.look_without_turn(_) inside db.snapshot { turns.take_turn never called }

// A snapshot is only applied if it's within the limit that its list has in this turn, or the admin
// has sent its report's seal.
claim never uses directory.save except [uploads.apply, holds.decide]

claim before uploads.apply(_, roster, proposal) inside db.change {
  (any uploads.propose(_, list, _) returned made { list == roster and made == proposal })
    and ((any brake.limit_of(_, list) returned found {
      list == roster and if found.limit is some(most) { proposal.report.at_risk <= most }
    }) or any brake.require_seal(_, sealed, _) returned _ { sealed == proposal.report })
}

// Only a list's latest upload is undone.
claim before directory.undo(_, roster, id) inside db.change {
  any directory.latest_upload(_, asked) returned latest { asked == roster and latest == id }
}

fn add_routes(edit router: http.Router<Bearer>) {
  tokens.add_routes(edit router)
  uploads.add_routes(edit router)
  brake.add_routes(edit router)
  holds.add_routes(edit router)
  profiles.add_routes(edit router)
  router.health("/healthz", () => true)
}

// HOSTS lists the names that the server answers to, and DATABASE_URL names the database.
fn main() {
  system.private_file_modes()  // so that this machine's other users can't read what it saves
  host = settings.host("HOST") else "127.0.0.1"
  port = settings.port("PORT") else 8080
  admin_token = Keys.get("ADMIN_TOKEN") else fail config.invalid("ADMIN_TOKEN", "it isn't set")
  if not keys.has_min_size(admin_token, 16) {
    fail config.invalid("ADMIN_TOKEN", "it's under 16 bytes, so it could be guessed")
  }

  http_config = http.Config { ..turns.server_limits, staff_role: Int(Role.admin) }

  // Check the settings first, since a migration can't be undone.
  http_config.validate(host)

  // Changes to the lists take turns by a lock. If they were serializable instead, any small write
  // could make a long upload start again.
  var opened = db.open_from_settings(db.all_read_committed())
  opened.migrate<database.Migrations>()

  // Up to four cores serve requests. They share what's created above, and the database's
  // connections. Each has its own copy of anything that's created inside this call
  // (`stet doc SERVICE.cores`).
  with Slots = slots.SlotTable.new() {
    cores.each(config.core_count(port), _ => {
      with Db = opened {
        http.serve(
          host,
          port,
          http_config,
          request => access.sign_in(request, admin_token),
          http.json_errors,
          add_routes,
          order: turns.ByCaller {},
        )
      }
    })
  }
}
