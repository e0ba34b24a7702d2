# Bridge Owner Consents

An HTTP service on Postgres that gets the consent of the counties and railways whose bridges an abnormal load will cross. A planner enters a route and its dates, and each owner is mailed one request with a link to answer by. Silence counts as consent, except for critical bridges and those that have been refused in that movement. A route change asks again only about the bridges that it affects. An owner who refuses a load that has since got lighter, or dates that have since changed, is asked about the present ones. The planner is mailed when the movement is cleared or blocked. It expires when its dates have passed, and can be postponed, revived or cancelled.

NOTES.md has the rules, and the choices made where SPEC.md is silent.

## Running it

This starts it on a development database, and prints mail to the log instead of sending it. Postgres 14 or later has to be installed.

    stet build
    export ADMIN_TOKEN=[REDACTED] SMTP=log MAIL_FROM=consents@example.com PUBLIC_URL=http://127.0.0.1:8080
    kit/bin/with-database tmp/main

In production, build it with `stet release`, and set DATABASE_URL. Several copies can share a database. When you upgrade from a release without `was_refused`, stop all of its copies first, since they would let silence clear a bridge that was refused. That release won't start on the database afterwards.

| Setting | |
|-|-|
| `ADMIN_TOKEN` | The first staff account's token, of at least 16 bytes |
| `SMTP`, `SMTP_LOGIN` | The relay as HOST:PORT, which needs TLS, and if it has a login, user:password@HOST |
| `MAIL_FROM` | The address that mail comes from |
| `PUBLIC_URL` | Where owners reach the service. Links begin with it, so it can't have a query |
| `REPLY_PERIOD` | How long an owner has to reply, from `1s` to `365d`. The default is `5d` |
| `HOST`, `PORT`, `HOSTS` | Where it listens (127.0.0.1:8080), and any names that it answers to besides PUBLIC_URL's |
| `STET_BEHIND_PROXY` | Set it to `https` or `http` if there's a proxy in front. Otherwise all owners share one limit on replies, and a stranger who uses it up keeps them from refusing |

## Using it

Staff add the owners and the planners:

    admin="Authorization: Bearer [REDACTED]"
    curl 127.0.0.1:8080/owners -H "$admin" --json '{"name": "Kent", "kind": "county", "email": "bridges@kent.example"}'
    curl 127.0.0.1:8080/accounts -H "$admin" --json '{"name": "Ann Haulage", "role": "planner", "email": "ann@haulage.example"}'
    ann="Authorization: Bearer $(curl -s -X POST 127.0.0.1:8080/accounts/2/token -H "$admin" | cut -d '"' -f 4)"

A planner enters a movement, and follows it:

    curl 127.0.0.1:8080/movements -H "$ann" --json '{"description": "A 90 t boiler",
      "window": {"starts_at": "2030-05-03T09:00:00+01:00", "ends_at": "2030-05-10T18:00:00+01:00"}, "route": [
      {"owner_id": 1, "bridge": "Mill Lane", "axle_load_kg": 12000, "is_critical": true}]}'
    curl 127.0.0.1:8080/movements/1 -H "$ann"

Open the link in the log to answer as Kent. The movement's `status` is `waiting`, `cleared`, `blocked`, `expired` or `cancelled`. Each bridge's `answer` is `waiting`, `yes`, `silence` or `no`, and its `reply_by` is null until the relay has accepted its request. `was_refused` says whether it has ever been refused in this movement.

| Route | Who | |
|-|-|-|
| `POST /accounts`, `PUT /accounts/:id/email` | Staff | Adds a `planner` or `staff` account, or sets its `email` |
| `POST /accounts/:id/token` | Staff | Replaces the account's token |
| `POST /owners`, `PUT /owners/:id` | Staff | Adds or corrects a `county` or a `railway`. A change of `email` needs `old_email_was_wrong` |
| `GET /owners`, `GET /movements` | Any account | Lists the owners, or the caller's movements. Pass a page's `next` as `?after=` |
| `POST /movements` | Any account | Adds a movement, with its `window`. A route has up to 500 entries |
| `GET /movements/:id` | Its planner | Shows it, with where each bridge stands |
| `PUT /movements/:id/route` | Its planner | Replaces the route with the body's `route`, and the window with any `window`, as the next version |
| `POST /movements/:id/cancel` | Its planner | Cancels it for good |
| `GET /replies/:token`, `POST /replies/:token` | Whoever has the link | The owner's page, and its form, as in `Mill+Lane=yes` |
| `GET /healthz` | Anyone | Says that the server is up |

Send an `Idempotency-Key` header with a movement or a route, so that a retry isn't taken for a new one.

### Refusals

A refusal blocks the movement while its bridge is on the route, until the owner says yes. That yes stands as any other does. But every later request about that bridge in that movement needs a yes too, whatever the load or the dates, and even after leaving the route, a correction or a revival. Its mail and page say so, and the bridge stays `waiting` past its `reply_by`. A request from before this rule keeps what it said about silence, and a refusal that had been forgotten by then stays so.

### The route as it stands

An owner's page is about its own request, with that request's dates and loads. Its foot shows what's planned today: the present window, and a numbered line for each of that owner's entries on the route, as in "Mill: 12,000 kg, consented". All of an owner's links for a movement have the same foot. It's only for reading, ends "Only your own bridges are listed.", and is left out while the movement is expired or cancelled.

### Dates

A `window` has `starts_at` and `ends_at`, as RFC 3339 times with offsets. It may have begun, but has to end in the future, after it starts, at most 31 days after, and by the year 9999 in UTC. Times are shown in UTC.

- **Changing them.** A consent covers the window that its request named. New dates within that ask nobody. If any of them lie outside, the bridge's yes, silence or deadline is void, and its owner is asked again. A refusal blocks whatever the dates, and its owner is asked about each new window.
- **Expiry.** From `ends_at` on, the movement is `expired`. Its answers stay as they stood, queued requests aren't sent, and its links say that it's over. A route without a window gets 409. One with a window revives it: every bridge is asked about afresh, and refusals still block.
- **Cancelling.** It's then like an expired movement, except that any route gets 409. Each owner with a bridge on the route gets one notice, unless it had already expired or been cancelled.
- **Movements from before dates** have a null `window`, and don't expire until they're given one. A request that was made without a window counts as naming every date.

### Changing an owner's address

Only staff know whether an address was wrong or the owner has moved, so a change of `email` has to say which. It gets 400 if it doesn't, or if it calls an unchanged address wrong.

    curl -X PUT 127.0.0.1:8080/owners/1 -H "$admin" --json '{"name": "Kent", "kind": "county",
      "email": "structures@kent.example", "old_email_was_wrong": true}'

- With `false`, new mail goes to the new address, and old links, answers and deadlines stand.
- With `true`, each of that owner's links that went to the old address gets 404, and any yes, silence or deadline that came of it is void. A refusal that it lifted blocks again, or will when its bridge returns to the route. Each movement with such a bridge on its route gets its next version, and the owner gets one request for it, unless it has expired or been cancelled. Links that went to an earlier address still work.

A correction is made whole before it's answered, or not at all. It took 35 s for 20,000 short routes, or 49 s for 900 of the longest, and is given up after 30 minutes. Meanwhile requests, and changes to those movements, may have to wait.

**If you see a request bounce,** get the owner's right address and send it with `true`, at once. Until then their silence counts as consent. Do that even if the owner has only moved, since `false` mails nothing again. If the address was right and is working again, change it to `nobody@example.invalid` and straight back, both with `true`. Either way, the owner is asked again about everything that went to the old address.

### Limits

- A bridge is known by its exact name, and a refusal belongs to one movement. If a planner respells a refused bridge, even in a way that looks the same, or enters a new movement, the owner gets a fresh request, and silence clears it.
- The service doesn't notice bounces, so someone has to read the mail that comes back to `MAIL_FROM`.
- Deadlines run while an owner can't refuse, though they can still refuse late. The service may be down. A refusal gets 429 if others at the same network address have used up its 600 replies a minute. It can also get 503 during a long correction that touches its movement, even of another owner's address, and then has to be sent again.
- An address that an owner has left keeps its links. They show that owner's present bridges and dates in their movement, and can refuse any of those bridges. To end them, staff have to put that address back and call it wrong.
- A no isn't recorded while its bridge is off the route. The owner is told so, and silence can clear the bridge when it returns, unless it had been refused before.
- The planner alone says what's critical. If they resend a critical bridge as not critical, its owner is asked again, and silence can clear it.
- An owner whose bridges have all left the route gets no mail about that, or about a later cancellation.
- Mail that the relay refuses is logged and tried again every five minutes, and other mail goes on. But a 530, a hang, a slow answer or a dropped connection can delay all mail, even if it only happens for one address.
- A movement with no window is never over until it's cancelled, so a correction asks again about it even if it has already been made.
- A notice of cancelling that went to a wrong address isn't sent again.

## What's proved, and what's tested

An owner here is whoever has a link, and being mailed means that the relay accepted the mail. Nothing shows that it reached the right person. A bridge is an owner and an exact name, so a respelt one is new to every rule here. Its load and whether it's critical are whatever the planner entered. A movement is over if it has expired or been cancelled.

### Proved of a movement

These hold for any route, any dates and any order of events. The claims are on `Movement.apply` (src/movement.stet), and it's proved that the store hands the database just what that call made.
- It's cleared exactly when it isn't over, and every bridge on its route has a yes, or isn't critical and has consent by silence, for at least its load and the whole window. It's blocked exactly when it isn't over, and a bridge on its route has a refusal.
- It's expired from the end of its window on, even with no event, and until a route with a new window revives it. Once cancelled, it stays so.
- While it's over, it takes no answer, starts no deadline and makes no version, apart from a revival. Its answers change only by a correction, or if it has expired, by a deadline that came before that.
- A yes comes only from that owner's reply to the request that named the load and the dates, and only such a yes lifts a refusal. No change of dates, expiry or revival does. If the bridge is on the route and the movement isn't over, that yes is always recorded, and so is the owner's no. A reply changes no other bridge.
- The check behind a receipt calls an answer recorded only if it's now on file, or is a no where a refusal already stands. Any other answer has changed nothing. That the receipt shows what the check found is only tested.
- Silence counts only from a deadline that was set by mailing that bridge's request, and only if the request didn't call it critical and doesn't follow a refusal. When the movement is told that a deadline has come, such silence becomes consent, unless the window had ended by that deadline or the movement has been cancelled.
- Once a bridge has been refused, no event forgets that, and silence never consents to a later request about it (src/movement_harms.stet). The exception is a request that the upgrade marked as an earlier release's, and no event marks another. Which requests the upgrade marks is only tested.
- The sentence that's chosen for an unanswered bridge says that silence counts just if it can. Putting it in the mail and the page is only tested.
- A route change leaves a yes as it is if its bridge stays, carries no more than was agreed, and has dates within those agreed. The same goes for silence and for a running deadline, unless the critical flag changes. A bridge that leaves loses its consent, and a revival voids them all.
- A bridge that's new, revived, heavier than its owner was told or has dates outside theirs, is in that owner's request for the new version, at its full load and for the new window.
- A route change doesn't ask an owner whose own entries are the same, unless it sends a window. Even then it asks them only if it revives the movement, if they've refused a bridge on the route, or if the window goes outside the dates that they were asked about (src/movement_harms.stet).
- Unless the movement is over, the latest request for a refused bridge on the route names the load and the window that are really planned. If a no comes for a heavier load or another window, the bridge is asked about again, in the next version of the same route. No other reply makes a version.
- Once the movement is told which requests went to a wrong address, no bridge on its route has a yes, silence or a deadline from one of them, then or later (src/movement_harms.stet).
- A refusal that the wrong address lifted is then back, unless a yes from another request is on file. That holds whatever routes and dates were sent meanwhile, even if the bridge left the route (src/movement_harms.stet).
- A correction asks again about a bridge on the route just if its latest request went to the wrong address, if its refusal came from there, or if its refusal is back. Every no stands, and so does each other bridge's answer and deadline. With nothing to ask, it makes no version. On a movement that's over, it voids the same answers and asks nothing.
- The owners to ask are exactly those with a bridge asked about in this version. A request lists all of those bridges that are still its own, and no other owner's.

The list that's made for the foot of an owner's page has exactly that owner's entries of the present route, in order, each with its own load and its bridge's answer. The planner's reading of the same movement has the same loads and answers. Putting that list into words is only tested.

These proofs stop at the database. They take it that a movement starts empty, and loads as it was last saved. If an earlier release left a refusal at a heavier load, it's proved that the next route change asks about the present one, even if that owner's entries are the same.

### Proved of the server

These claims are about which calls are made, and with what. Those that cover the whole program are at the top of src/main.stet.
- A change that makes a version has queued one request for each owner to ask, and none for anyone else. Any other change queues none.
- Cancelling a movement that wasn't over has queued one notice for each owner on its route, and none for anyone else. Any other change queues none.
- A request isn't mailed if its movement was over when that try read it. Its job ends unmailed only if the movement, once locked, is over or has no bridges left in it.
- A deadline starts only after the relay has accepted that request's mail to its owner's address. It's the whole reply period from a time that's read after that, and the mail is written for the same period. That's the period saved with the request's job, so every try has the same one.
- A call that says an address was wrong succeeds only if each movement that was found for that owner and that address has been told. No other call tells one so. Finding those movements and their requests, and ending the links, are only tested.
- An answer is given only for the request that its link found, and a receipt means that the form's choices were passed to the movement.
- Silence is only ever counted up to a deadline that was read from the database. Expiry goes by the server's clock, as read for that change.

They don't see what a SQL statement does, or whether the mail library is right about the relay. They count the jobs that are queued, but don't see what's put in them. So it's only tested that a job names the right request or owner, that it has the operator's reply period, and that a notice is then mailed. That a deadline's job runs at its time, and not before, is only tested, and relies on the server's and the database's clocks agreeing.

### Proved of an owner's privacy

An owner's page and receipt are the same for any two movements that have the same description, are over in the same way or not at all, and have the same bridges and consents for that owner. For the page, they also need the same window, unless they're over. Mailing another owner, their reply or a correction of their address changes none of that (src/privacy.stet). This covers the functions that make the two pages, and says nothing of timing. The handlers around them, and a change to another owner's bridges, are tested by running the server with and without it.

### Checked at run time

On every change, each bridge on the route has to have been put to its owner at its load or more. No event can break that, so it guards against rows that something else has changed. The database holds at most one request for an owner and a version.

### Only tested

The rest is only tested. That includes saving and locking, reading the settings, a window and the form, the 400s and 409s, that a reading or a listing goes by the present time, what the mails and pages say (including their lists of bridges, their dates and their links), that opening a page saves nothing, that the planner is shown `was_refused`, retrying mail, that refused mail holds up no other, idempotency keys, the planner's reports, which request a link stands for, keeping planners apart, keeping them from staff's routes, and what staff's replies show.
- A new movement, a route change, a correction or a cancellation with its retry, and a passing deadline are each run with crashes, lost replies and other faults. The gate tries a sample of those faults, and `stet test --for` tries more.
- Replies, route changes, corrections, cancellations and retries are raced against each other, new dates against an expiry, and an owner's page against a route change. The rules are compared with a plain model.
- A generated test tries every route as another planner. Another moves and corrects an address at random, and judges the movement by what each mailbox got and answered.
- The upgrade is tried on rows in earlier releases' forms.
- test/largest.py runs the longest route through two copies of the built program.

The tests' mail relay is simulated.
