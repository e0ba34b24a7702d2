# Bridge Owner Consents

An HTTP service on Postgres that gets the consent of the counties and railways whose bridges an abnormal load will cross. A planner enters a route, and each owner is mailed one request with a link to answer by. Silence counts as consent, except for critical bridges. A route change asks again only about the bridges that it affects. An owner who refuses a load that has since got lighter is asked about the present one. The planner is mailed when the movement is cleared or blocked.

NOTES.md has the rules, and the choices made where SPEC.md is silent.

## Running it

This starts it on a development database, and prints mail to the log instead of sending it. Postgres 14 or later has to be installed.

    stet build
    export ADMIN_TOKEN=[REDACTED] SMTP=log MAIL_FROM=consents@example.com PUBLIC_URL=http://127.0.0.1:8080
    kit/bin/with-database tmp/main

In production, build it with `stet release`, and set DATABASE_URL. Several copies can share a database. When you upgrade from a release without `old_email_was_wrong`, stop all of its copies first, since they don't save where a link was mailed. That release won't start on the database afterwards.

| Setting | |
|-|-|
| `ADMIN_TOKEN` | The first staff account's token, of at least 16 bytes |
| `SMTP`, `SMTP_LOGIN` | The relay as HOST:PORT, which needs TLS, and if it has a login, user:password@HOST |
| `MAIL_FROM` | The address that mail comes from |
| `PUBLIC_URL` | Where owners reach the service. Links begin with it, so it can't have a query |
| `REPLY_PERIOD` | How long an owner has to reply, from `1s` to `365d`. The default is `5d` |
| `HOST`, `PORT`, `HOSTS` | Where it listens (127.0.0.1:8080), and any names that it answers to besides PUBLIC_URL's |
| `STET_BEHIND_PROXY` | Set it to `https` or `http` if there's a proxy in front. Otherwise all owners share one limit on replies, and a stranger who uses it up keeps them from refusing |

## Using it

Staff add the owners and the planners:

    admin="Authorization: Bearer [REDACTED]"
    curl 127.0.0.1:8080/owners -H "$admin" --json '{"name": "Kent", "kind": "county", "email": "bridges@kent.example"}'
    curl 127.0.0.1:8080/accounts -H "$admin" --json '{"name": "Ann Haulage", "role": "planner", "email": "ann@haulage.example"}'
    ann="Authorization: Bearer $(curl -s -X POST 127.0.0.1:8080/accounts/2/token -H "$admin" | cut -d '"' -f 4)"

A planner enters a movement, and follows it:

    curl 127.0.0.1:8080/movements -H "$ann" --json '{"description": "A 90 t boiler, on 3 May", "route": [
      {"owner_id": 1, "bridge": "Mill Lane", "axle_load_kg": 12000, "is_critical": true}]}'
    curl 127.0.0.1:8080/movements/1 -H "$ann"

Open the link in the log to answer as Kent. The movement's `status` is `waiting`, `cleared` or `blocked`. Each bridge's `answer` is `waiting`, `yes`, `silence` or `no`, and its `reply_by` is null until the relay has accepted its request.

| Route | Who | |
|-|-|-|
| `POST /accounts`, `PUT /accounts/:id/email` | Staff | Adds a `planner` or `staff` account, or sets its `email` |
| `POST /accounts/:id/token` | Staff | Replaces the account's token |
| `POST /owners`, `PUT /owners/:id` | Staff | Adds or corrects a `county` or a `railway`. A change of `email` needs `old_email_was_wrong` |
| `GET /owners`, `GET /movements` | Any account | Lists the owners, or the caller's movements. Pass a page's `next` as `?after=` |
| `POST /movements` | Any account | Adds a movement. A route has up to 500 entries |
| `GET /movements/:id` | Its planner | Shows it, with where each bridge stands |
| `PUT /movements/:id/route` | Its planner | Replaces the route with the body's `route`, as the next version |
| `GET /replies/:token`, `POST /replies/:token` | Whoever has the link | The owner's page, and its form, as in `Mill+Lane=yes` |
| `GET /healthz` | Anyone | Says that the server is up |

Send an `Idempotency-Key` header with a movement or a route, so that a retry isn't taken for a new one.

### Changing an owner's address

Only staff know whether an address was wrong or the owner has moved, so a change of `email` has to say which. It gets 400 if it doesn't, or if it calls an unchanged address wrong.

    curl -X PUT 127.0.0.1:8080/owners/1 -H "$admin" --json '{"name": "Kent", "kind": "county",
      "email": "structures@kent.example", "old_email_was_wrong": true}'

- With `false`, new mail goes to the new address, and old links, answers and deadlines stand.
- With `true`, each of that owner's links that went to the old address gets 404, and any yes, silence or deadline that came of it is void. A refusal that it lifted blocks again. Each movement with such a bridge on its route gets its next version, and the owner gets one request for it. Links that went to an earlier address still work.

A correction is made whole before it's answered, or not at all. It took 35 s for 20,000 short routes, or 49 s for 900 of the longest, and is given up after 30 minutes. Meanwhile requests, and changes to those movements, may have to wait.

**If you see a request bounce,** get the owner's right address and send it with `true`, at once. Until then their silence counts as consent. Do that even if the owner has only moved, since `false` mails nothing again. If the address was right and is working again, change it to `nobody@example.invalid` and straight back, both with `true`. Either way, the owner is asked again about everything that went to the old address.

### Limits

- A bridge is known by its exact name, and a refusal belongs to one movement. If a planner respells a refused bridge, even in a way that looks the same, or enters a new movement, the owner gets a fresh request, and silence clears it.
- The service doesn't notice bounces, so someone has to read the mail that comes back to `MAIL_FROM`.
- Deadlines run while the service is down, when nobody can refuse.
- A movement is never finished, so a correction also asks again about those that have already been made.

## What's proved, and what's tested

An owner here is whoever has a link, and being mailed means that the relay accepted the mail. Nothing shows that it reached the right person.

### Proved of a movement

These hold for any route and any order of events. The claims are on `Movement.apply` (src/movement.stet), and it's proved that the store hands the database just what that call made.
- It's cleared exactly when every bridge on its route has a yes, or isn't critical and has consent by silence, for at least its load. It's blocked exactly when one has a refusal.
- A yes comes only from that owner's reply to the request that named the load, and only such a yes lifts a refusal. If the bridge is on the route, that yes is always recorded, and so is the owner's no. A reply changes no other bridge.
- An answer is called recorded only if it's now on file, or is a no where a refusal already stands. Any other answer has changed nothing.
- Silence counts only from a deadline that was set by mailing that bridge's request, and only if the request didn't call it critical. Once the movement is told that the deadline has come, it always counts.
- A route change leaves a yes as it is if its bridge stays and carries no more than was agreed. The same goes for silence and for a running deadline, unless the critical flag changes. A bridge that leaves loses its consent.
- A bridge that's new, or heavier than its owner was told, is in that owner's request for the new version, at its full load. An owner whose own entries are the same isn't asked at all (src/movement_harms.stet).
- The latest request for a refused bridge on the route always names the load that's really planned. If a no comes for a heavier one, the bridge is asked about again, in the next version of the same route. No other reply makes a version.
- Once the movement is told which requests went to a wrong address, no bridge on its route has a yes, silence or a deadline from one of them, and no refusal stays lifted by one. No later event changes that (src/movement_harms.stet).
- It then asks again about just the bridges that those requests last asked about or refused, or whose refusal they lifted. That refusal is back, unless a yes from another request is on file. Every no stands, and so does every other answer and deadline. With nothing to ask, it makes no version.
- The owners to ask are exactly those with a bridge asked about in this version. A request lists all of those bridges that are still its own, and no other owner's.

These proofs stop at the database. They take it that a movement starts empty, and loads as it was last saved. If an earlier release left a refusal at a heavier load, it's proved that the next route change asks about the present one, even if that owner's entries are the same.

### Proved of the server

These claims are about which calls are made, and with what. Those that cover the whole program are at the top of src/main.stet.
- A change that makes a version has queued one request for each owner to ask, and none for anyone else. Any other change queues none.
- A deadline starts only after the relay has accepted that request's mail to its owner's address. It's the whole reply period from a time that's read after that, and the mail is written for the same period. That's the period saved with the request's job, so every try has the same one.
- A call that says an address was wrong succeeds only if each movement that was found for that owner and that address has been told. No other call tells one so. Finding those movements and their requests, and ending the links, are only tested.
- An answer is given only for the request that its link found, and a receipt means that the form's choices were passed to the movement.
- The only time that a movement is told has come is that of a deadline which was read from the database.

They don't see what a SQL statement does, or whether the mail library is right about the relay. That a deadline's job runs at its time, and not before, is only tested, and relies on the server's and the database's clocks agreeing.

### Proved of an owner's privacy

An owner's page and receipt are the same for any two movements that have the same description, and the same bridges and consents for that owner. Mailing another owner, their reply or a correction of their address changes none of that (src/privacy.stet). This covers the functions that make the two pages, and says nothing of timing. The handlers around them, and a change to another owner's bridges, are tested by running the server with and without it.

### Checked at run time

On every change, each bridge on the route has to have been put to its owner at its load or more. No event can break that, so it guards against rows that something else has changed. The database holds at most one request for an owner and a version.

### Only tested

The rest is only tested. That includes saving and locking, reading the settings and the form, what the mails and pages say (including their lists of bridges and their links), retrying mail, idempotency keys, the planner's reports, which request a link stands for, keeping planners apart, keeping them from staff's routes, and what staff's replies show.
- A new movement, a route change or a correction with its retry, and a passing deadline are each run with crashes, lost replies and other faults. The gate tries a sample of those faults, and `stet test --for` tries more.
- Replies, route changes, corrections and retries are raced against each other, and the rules are compared with a plain model.
- A generated test tries every route as another planner. Another moves and corrects an address at random, and judges the movement by what each mailbox got and answered.
- The upgrade is tried on rows in the last release's form.
- test/largest.py runs the longest route through two copies of the built program.

The tests' mail relay is simulated.
