// An HTTP service that gets the consent of bridge owners to abnormal loads. Any number of copies
// can share the database. NOTES.md lists the rules that must always hold.

import cores
import keys
import settings
import system
import server/config
import server/db { Db, Tx }
import server/http
import ./access { Role }
import ./accounts
import ./corrections
import ./database
import ./deadlines
import ./notices
import ./outbox { Outbox }
import ./owners
import ./planning
import ./privacy
import ./replies
import ./reports
import ./request_mail
import ./request_settings { RequestSettings }
import ./requests
import ./store

// A request's deadline is only ever the one that came of sending it.
claim before store.update(_, _, movement_id, event) {
  if event is :mailed(request, reply_by) {
    any request_mail.send(_, _, _, job) returned deadline {
      deadline == reply_by and any requests.find(_, _, id) returned saved {
        id == job.value.request_id and saved.request == request and saved.movement_id == movement_id
      }
    }
  }
}

// Every other event is tied to its cause, in the handler or the job that it belongs to.
claim before store.update(_, _, movement_id, event) inside planning.change_route,
    planning.cancel_movement,
    replies.record_reply,
    request_mail.finish,
    deadlines.pass_deadline,
    owners.replace_owner {
  match event {
    :route_changed(route, _) => planning.check_owners(_, route) returned _
    :mailed(_, _) | :expiry_checked | :cancelled => true
    :replied(reply) => any replies.hold_link(_, _) returned found {
      found is some(link)
        and link.saved.request == reply.request
        and link.saved.movement_id == movement_id
    }
    :time_reached(deadline) => any deadlines.find_due(_, _, _) returned due {
      due.due_at == deadline and due.movement_id == movement_id
    }
    :address_corrected(wrong) => any corrections.end_links(_, _, _, _) returned affected {
      any each in affected { each.movement_id == movement_id and each.wrong == wrong }
    }
  }
}

fn add_routes(edit router: http.Router<Text>, outbox: Outbox) {
  from outbox

  accounts.add_routes(edit router)
  owners.add_routes(edit router)
  planning.add_routes(edit router)
  replies.add_routes(edit router)
  router.background(() => request_mail.run(outbox))
  router.background(() => reports.run_mails(outbox))
  router.background(() => notices.run_mails(outbox))
  router.background(deadlines.run)
  router.health("/healthz", () => true)
}

// HOSTS lists any names besides PUBLIC_URL's, and DATABASE_URL names the database.
pub fn main() {
  system.private_file_modes()  // so that this machine's other users can't read what it saves
  host = settings.host("HOST") else "127.0.0.1"
  port = settings.port("PORT") else 8080
  admin_token = Keys.get("ADMIN_TOKEN") else fail config.invalid("ADMIN_TOKEN", "it isn't set")
  if not keys.has_min_size(admin_token, 16) {
    fail config.invalid("ADMIN_TOKEN", "it's under 16 bytes, so it could be guessed")
  }

  for_requests = RequestSettings.from_settings()
  http_config = http.Config {
    max_body: 1 << 20,  // room for the longest route, with the longest names
    staff_role: Int(Role.staff),
    public_url: for_requests.public_url,  // so that it answers to the name in its own links
  }

  // Check the settings first, since a migration can't be undone.
  http_config.validate(host)
  _ = Outbox.from_settings()

  // Every change to a movement takes its lock in store.stet. So when many of its mails go out at
  // once, saving them takes turns, and doesn't conflict as it would if it were serializable.
  var opened = db.open_from_settings(db.all_read_committed())
  opened.migrate<database.Migrations>()

  // Up to four cores serve requests. They share what's created above, and the database's
  // connections. Each has its own copy of anything that's created inside this call.
  cores.each(config.core_count(port), _ => {
    outbox = Outbox.from_settings()
    with Db = opened, settings.Given = settings.give(for_requests) {
      http.serve(
        host,
        port,
        http_config,
        request => access.sign_in(request, admin_token),
        http.json_errors,
        router => add_routes(edit router, outbox),
      )
    }
  })
}
