# Notes

There are no open questions about the spec.

An owner here is whoever has a link that was mailed to that owner's address, unless staff have since called that address wrong, which is a *correction*. A movement is *over* if it has expired or been cancelled.

## Rules that must always hold
1. A movement is cleared only when it isn't over, every critical bridge has its owner's yes, and every other bridge has a yes or a deadline that passed in silence, each for at least the load that it will carry and for the whole of its window.
2. A refusal blocks the movement while its bridge is on the route, and only that owner's yes lifts it. No change of load or dates, expiry or revival does.
3. An owner's silence never counts until the relay has accepted their request and they've had the whole reply period, however short the notice.
4. A route change voids a consent only if its bridge left the route or carries more than its owner was asked about, if any of the window lies outside the one that its request named, if the change revives the movement, or if it was a consent by silence and the bridge has become critical. No owner is asked again about a bridge that the change didn't touch, except by rules 8 and 9.
5. An owner gets at most one request for each version of a route, and it covers all of their affected bridges. If the relay takes a mail and its confirmation is lost, the same request is sent again, with the same link and Message-ID.
6. Only a bridge's owner answers for it, and only a movement's planner sees it, changes its route or cancels it.
7. An owner's page and receipt depend on no other owner's bridges or answers.
8. A refusal of a heavier load, or of other dates, always leads to its owner being asked about the load and the window that are really planned. If the movement is over, that waits until it's revived.
9. After a correction, no yes or silence from the wrong address helps to clear a movement, even for a bridge that left the route and came back. Staff learn nothing of the movements by making one.
10. A movement that's over records no answer and sends no request, though a mail that's already on its way to the relay may still arrive. A cancelled one stays cancelled.
11. Each line of "The route as it stands" agrees with the load and the answer that the planner is shown for that entry at the same moment.
12. Opening an owner's page changes nothing.
13. Silence never consents to a request that was made after its bridge was refused in that movement, unless a release before `was_refused` made that request.
14. Mail to an address that the relay refuses or defers holds up no mail to anyone else, wherever it is in the queue. It only takes its turn at the relay, as accepted mail does. A relay that's slow to refuse is a fault of the whole relay, like one that hangs, and may delay all mail.

## Other rules

### Routes
- The axle load is the one that this movement puts on the bridge, in whole kilograms. Nothing checks it, the owner or the critical flag against a register of bridges.
- A route may cross a bridge more than once. Its owner is asked once, about the heaviest load, and it's critical if any entry says so.
- A route with no bridges is cleared at once.
- Every route that's sent is a new version, even if it's the same as the last. That alone asks nobody again.
- A lighter load or narrower dates leave a yes, silence or an unanswered request as it is, with its figures and its deadline. So a yes for 10 t stands if the load drops to 8 t and then rises to 9 t. A load or dates beyond those figures void a running deadline as they do a consent, and the owner is asked again.
- If only the critical flag changes, a yes or a no stands. Otherwise the owner is asked again, with a new deadline, even about a bridge that was refused before and so needs a yes either way.
- A retry with the same `Idempotency-Key`, within a day, gets the first reply and makes no new version, even if the route has changed since. A different request under that key gets 409.

### Answers and refusals
- An owner may answer late, or change an answer, until the movement is over. So a refusal can block a movement that had been cleared.
- A yes has to come by the link of the bridge's latest request, and a no may come by any of that owner's links for the movement. The owner is told of each answer that wasn't recorded.
- If a refused bridge's load or window changes, or it leaves the route and comes back, its owner is asked again. They're also asked at once if their no arrives when the load has already got lighter or the window has changed. The refusal blocks until they say yes by the new link.
- When a no or a correction calls for asking again, the service makes the movement's next version, with the same route. With nothing to ask, it makes no version.
- Any refusal that was recorded counts for rule 13, even one from a wrong address or one that was changed to a yes at once, and `was_refused` is true from then on. The mail and the page of a later request say that it needs a yes. It still has a `reply_by`, as a critical bridge's does, and stays `waiting` past it.

### Dates
- Times are kept to the microsecond and shown in UTC. An offset may also be written as `+01` or `+0100`.
- A route that's sent with no `window`, or a null one, keeps the present window.
- An expired movement's answers stay as they stood, and its links say that it's over. A deadline that passed before `ends_at` counts, even if the service was down until after it. One at or after `ends_at` doesn't, and none is applied once the movement is cancelled.
- A route for an expired movement gets 409 `expired` unless it has a window, and one for a cancelled movement gets 409 `cancelled`, even if its window has ended. Either way, a route that could never be valid or has an unknown owner gets 400 instead.
- Cancelling an expired movement makes it `cancelled`, so it can't be revived, and mails nobody. Nor does cancelling twice mail anyone again.

### An owner's page
- A request's mail and the top of its page show that request's own window and loads. The foot of the page, a report and a notice show the present window.
- Unless the movement is over, every one of an owner's pages for it ends with "The route as it stands", even if its request has no bridges left. That has a line for each of the owner's entries on the present route, in order and at the entry's own load, as in "Mill: 12,000 kg, consented". They're numbered from 1 with no gaps, and with none it says "No bridges to show." It ends "Only your own bridges are listed."

### Corrections
- An address is called wrong for one owner, and for the mail that has set out so far. If staff enter it again, or another owner has it too, new requests to it count. The ended links stay ended, and links that went only to other addresses still work.
- A link counts as sent to each address that it was tried at, even if the relay was down or refused it, and capitals make no difference. So a correction replaces a queued request that was tried at the wrong address by one for the next version. Any other queued request just goes to the new address.
- A bridge on the route is asked about again if its latest request, or the answer that's on file, came through the wrong address. Its yes, silence or deadline is void, and a no still blocks.
- If a yes from the wrong address lifted a refusal, the refusal is back with its own time, and the bridge is asked about again. If the bridge is off the route, it blocks nothing and nobody is asked until it returns. The refusal doesn't come back while a later yes from another address is on file, unless that address is called wrong too. A yes that has been voided, by a heavier load or by leaving the route, isn't on file.
- A correction voids and restores in the same way on a movement that's over, but makes no version and mails nobody.

### Mail
- A mail is retried until the relay accepts it. One that the relay defers is treated as one that it refuses.
- The reply period is in calendar time. A new one applies to versions that are made after it's set. A request that's already queued keeps its own.
- A request that hasn't gone yet leaves out bridges that later versions took from it, and isn't sent if none are left.
- A planner is mailed when a version is cleared or blocked, and when the movement goes back to waiting. A revived movement is reported as a new one is, whatever it was before. A report that has become untrue before it's sent is dropped, as it is if the movement is over, and an account with no address gets none.
- A notice of cancelling goes even to an owner whose request never did, and even if the window has ended by the time that the relay takes it.

### Accounts and names
- Staff see only their own movements, though they can make a token for any account. `ADMIN_TOKEN` keeps working if the first account is given a token.
- Names have up to 100 characters and a description up to 500, on one line.

### Data from older releases
- **Before corrections.** A request counts as sent to the address that was on file at the upgrade, and a refusal that had been lifted by then isn't remembered. A refusal of a heavier load than is planned is asked about when the planner next sends a route, even the same one, or the owner says no again.
- **Before dates.** A movement has a null `window`, and doesn't expire until it's given one. Its mails and pages say nothing of dates, and a request that was made without a window counts as naming every date.
- **Before `was_refused`.** A request keeps what it said about silence, even if it's still queued, so `silence` can go with a true `was_refused`. A lifted refusal counts for every later request, unless that release had forgotten it when its bridge left the route. A window may end after the year 9999. It's shown with its real year, and stays when a route is sent without a window, but sending it again gets 400.
