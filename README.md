# Bridge Owner Consents

A haulier who moves an abnormal load needs the consent of every county and railway whose bridges it will cross. This is an HTTP service, on Postgres, that gets those consents.

A planner enters a *movement*, which is a route and its dates. Each owner is mailed one request, with a link to answer by. The movement is cleared once every bridge has consent, any refusal blocks it, and the planner is mailed either way. Silence until the deadline counts as consent, unless the bridge is critical or has been refused in that movement. When the route changes, owners are asked again only about the bridges that the change affects.

SPEC.md is the brief, NOTES.md has the exact rules, and AGENTS.md is a guide to the code.

## Clearing a movement

You need Stet, curl and Postgres 14 or later. Run these commands in one shell, from this folder. The first ones start the service on a development database, with its mail printed to service.log instead of being sent. The ids below assume that the database is new.

    stet build
    export ADMIN_TOKEN=[REDACTED] SMTP=log MAIL_FROM=consents@example.com PUBLIC_URL=http://127.0.0.1:8080
    kit/bin/with-database tmp/main > service.log 2>&1 &
    curl -s --retry 30 --retry-delay 1 --retry-connrefused $PUBLIC_URL/healthz

Staff add an owner, Kent, and a planner, Ann, and make Ann's token.

    admin="Authorization: Bearer $ADMIN_TOKEN"
    curl $PUBLIC_URL/owners -H "$admin" --json '{"name": "Kent", "kind": "county", "email": "bridges@kent.example"}'
    curl $PUBLIC_URL/accounts -H "$admin" --json '{"name": "Ann Haulage", "role": "planner", "email": "ann@haulage.example"}'
    ann="Authorization: Bearer $(curl -s -X POST $PUBLIC_URL/accounts/2/token -H "$admin" | cut -d '"' -f 4)"

Ann enters a movement over one of Kent's bridges, and is told that it's `waiting`.

    curl $PUBLIC_URL/movements -H "$ann" --json '{"description": "A 90 t boiler",
      "window": {"starts_at": "2030-05-03T09:00:00+01:00", "ends_at": "2030-05-10T18:00:00+01:00"},
      "route": [{"owner_id": 1, "bridge": "Mill Lane", "axle_load_kg": 12000, "is_critical": true}]}'

Kent's request soon appears in the log. Its link opens a form in a browser, and this sends what that form would.

    until link=$(grep -o -m 1 "$PUBLIC_URL/replies/[0-9a-f]*" service.log); do sleep 1; done
    curl "$link" -d 'Mill+Lane=yes'

Ann now sees that the movement is `cleared`. The last command stops the service.

    curl $PUBLIC_URL/movements/1 -H "$ann"
    kill $!

## The API

| Route | Who | |
|-|-|-|
| `POST /accounts`, `PUT /accounts/:id/email` | Staff | Adds a `planner` or `staff` account, or sets its `email` |
| `POST /accounts/:id/token` | Staff | Replaces the account's token |
| `POST /owners`, `PUT /owners/:id` | Staff | Adds or corrects a `county` or a `railway`. A change of `email` needs `old_email_was_wrong` |
| `GET /owners`, `GET /movements` | Any account | Lists the owners, or the caller's movements. Pass a page's `next` as `?after=` |
| `POST /movements` | Any account | Adds a movement, with its `window`. A route has up to 500 entries |
| `GET /movements/:id` | Its planner | Shows it, with where each bridge stands |
| `PUT /movements/:id/route` | Its planner | Replaces the route with the body's `route`, and the window with any `window`, as the next version |
| `POST /movements/:id/cancel` | Its planner | Cancels it for good |
| `GET /replies/:token`, `POST /replies/:token` | Whoever has the link | The owner's page, and its form, as in `Mill+Lane=yes` |
| `GET /healthz` | Anyone | Says that the server is up |

A movement's `status` is `waiting`, `cleared`, `blocked`, `expired` or `cancelled`. Each bridge's `answer` is `waiting`, `yes`, `silence` or `no`. Its `reply_by` is null until the mail relay has accepted its request, and `was_refused` says whether it has ever been refused in this movement.

A `window` has RFC 3339 times with offsets. It may have begun, but has to end in the future, after it starts, at most 31 days after, and by the year 9999 in UTC. The movement expires when its window ends. A route with a new window revives it, and every bridge is then asked about afresh. When a movement is cancelled, each owner on its route gets one notice.

Send an `Idempotency-Key` header with a movement or a route, so that a retry isn't taken for a new one.

## Running it in production

Build it with `stet release`, and set `DATABASE_URL` and the settings below. Several copies can share a database.

| Setting | |
|-|-|
| `ADMIN_TOKEN` | The first staff account's token, of at least 16 bytes |
| `SMTP`, `SMTP_LOGIN` | The relay as HOST:PORT, which needs TLS, and if it has a login, user:password@HOST |
| `MAIL_FROM` | The address that mail comes from |
| `PUBLIC_URL` | Where owners reach the service. Links begin with it, so it can't have a query |
| `REPLY_PERIOD` | How long an owner has to reply, from `1s` to `365d`. The default is `5d` |
| `HOST`, `PORT`, `HOSTS` | Where it listens (127.0.0.1:8080), and any names that it answers to besides PUBLIC_URL's |
| `STET_BEHIND_PROXY` | Set it to `https` or `http` if there's a proxy in front. Otherwise all owners share one limit on replies, and a stranger who uses it up keeps them from refusing |

**When you upgrade from a release without `was_refused`, stop all of its copies first,** since they would let silence clear a bridge that was refused. That release won't start on the database afterwards.

### Changing an owner's address

Only staff know whether an address was wrong or the owner has moved, so a change of `email` has to say which. It gets 400 if it doesn't, or if it calls an unchanged address wrong.

- With `"old_email_was_wrong": false`, new mail goes to the new address, and old links, answers and deadlines stand.
- With `true`, it's a *correction*. The links that went to the old address get 404, any consent that came of them is void, and the owner is asked again at the new address.

A correction is made whole before it's answered, or not at all. It took 35 s for 20,000 short routes, or 49 s for 900 of the longest, and is given up after 30 minutes. Meanwhile requests, and changes to those movements, may have to wait.

**If you see a request bounce,** get the owner's right address and send it with `true`, at once. Until then their silence counts as consent. Do that even if the owner has only moved, since `false` mails nothing again. If the address was right and is working again, change it to `nobody@example.invalid` and straight back, both with `true`. Either way, the owner is asked again about everything that went to the old address.

## Limits

- A bridge is known by its owner and its exact name, and a refusal belongs to one movement. If a planner respells a refused bridge, even in a way that looks the same, or enters a new movement, the owner gets a fresh request, and silence clears it.
- The service doesn't notice bounces, so someone has to read the mail that comes back to `MAIL_FROM`.
- Deadlines run while an owner can't refuse, though they can still refuse late. The service may be down. A refusal gets 429 if others at the same network address have used up its 600 replies a minute. It can also get 503 during a long correction that touches its movement, even of another owner's address, and then has to be sent again.
- An address that an owner has left keeps its links. They show that owner's present bridges and dates in their movement, and can refuse any of those bridges. To end them, staff have to put that address back and call it wrong.
- A no isn't recorded while its bridge is off the route. The owner is told so, and silence can clear the bridge when it returns, unless it had been refused before.
- The planner alone says what's critical. If they resend a critical bridge as not critical, its owner is asked again, and silence can clear it.
- An owner whose bridges have all left the route gets no mail about that, or about a later cancellation.
- Mail that the relay refuses is logged and tried again every five minutes, and other mail goes on. But a 530, a hang, a slow answer or a dropped connection can delay all mail, even if it only happens for one address.
- A movement with no window is never over until it's cancelled, so a correction asks again about it even if it has already been made.
- A notice of cancelling that went to a wrong address isn't sent again.

## What's proved, and what's only tested

`stet prove` checks the proofs, and `stet test --scripts` runs the tests. An owner here is whoever has a link, and being mailed means that the relay accepted the mail. Nothing shows that it reached the right person. A movement is *over* if it has expired or been cancelled.

**The rules of a movement are proved** for any route, dates and order of events, in src/movement_rules.stet and src/movement_harms.stet. The proofs take it that a movement starts empty, and loads as it was last saved.
- It's cleared exactly when it isn't over and every bridge on its route has a yes, or silence if it isn't critical, for at least its load and the whole window. It's blocked exactly when it isn't over and a bridge on its route has a refusal.
- A yes comes only from that owner's reply to the request that named the load and the dates, and nothing else lifts a refusal.
- Silence counts only from a deadline that was set by mailing the bridge's request. It never counts for a request that followed a refusal, except one that the upgrade marked as made before that rule.
- A route change asks about each bridge that's new, revived, heavier than its owner was told or outside the dates that they were given. Any other bridge that stays keeps its yes, and keeps its silence or deadline unless its critical flag changes.
- Unless the movement is over, a refusal of a heavier load or of other dates leads to asking about the present ones.
- A movement that's over takes no answer, and a cancelled one stays cancelled.
- After a correction, no bridge on the route has a yes, silence or a deadline from the wrong address. A refusal that it lifted is back, unless a yes from another request is on file.

**The server is proved to make the right calls,** though these proofs don't see what a SQL statement does or what's put in a job.
- The store hands the database just the movement that those rules made.
- A new version queues one request for each owner who has to be asked, and none for anyone else. Cancelling a movement that wasn't over queues one notice for each owner on its route.
- A request isn't mailed if its movement was over when that try read it. Its deadline starts only after the relay has accepted it, and allows the whole period that the mail was written for.

**An owner's privacy is proved** of the functions that make their page and their receipt, in src/privacy.stet. Those depend on no other owner's bridges or answers. The handlers around them are only tested, and nothing is shown about timing.

**Two things are checked as it runs.** Each bridge on a route has to have been put to its owner at its load or more, and the database holds at most one request for an owner and a version.

**The rest is only tested.** That includes saving, locking and upgrading, who may use which route, reading input and settings, what the mails and pages say, retrying mail, the planner's reports, finding what went to a wrong address, and that a deadline's job runs on time. The tests compare the rules with a plain model, race callers against each other, and run the main changes under a sample of crashes and lost replies, with a simulated mail relay. test/largest.py runs the longest route through two copies of the built program.
