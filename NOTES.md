# Notes

## Open questions about the spec
- **Whose figure is the axle load?** We take it as the load that this movement puts on the bridge, since a route change can make it heavier. The planner enters it, with the bridge's owner and its critical flag, and nothing checks them against a register of bridges.
- **Heavier than what?** Than the load that the owner was asked about. So a yes for 10 t stands if the load drops to 8 t and then rises to 9 t.
- **How long is the reply deadline?** Five calendar days, unless the operator sets another period. It starts when the mail relay accepts the request.
- **Does a route change end a refusal?** Only while the bridge is off the route. If its load changes, or it leaves and comes back, the owner is asked again, but the refusal blocks the movement until they say yes.
- **What if only the critical flag changes?** A yes or a no stands. Otherwise the owner is asked again, since the last mail told them the wrong thing about what silence means. So a bridge that becomes critical loses a consent by silence, though the spec voids consents only for two other reasons. One that was refused before is asked about again too, though it needs a yes either way.
- **May an owner change an answer, or answer late?** Yes, until the movement is over. So a refusal can block a movement that had been cleared.
- **"At most one request", or "retried until it's accepted"?** If the relay takes a mail and its confirmation is lost, both can't hold. We send the same request again, with the same link and Message-ID.
- **Is a slow refusal a fault of the whole relay?** We take it as one, like a hang. A queue makes eight tries at a time, so a relay that took a second over each of 200 refusals kept that planner's next request waiting for 32 s.

## Rules that must always hold
An owner here is whoever has a link that was mailed to that owner's address, unless staff have since called that address wrong. A movement is over if it has expired or been cancelled.

1. A movement is cleared only when every critical bridge has its owner's yes, and every other bridge has a yes or a deadline that passed in silence, each for at least the load that it will carry and for the whole of its window. It's never cleared while it's over.
2. A refusal blocks the movement while its bridge is on the route, and only that owner's yes lifts it. No change of dates, expiry or revival does.
3. An owner's silence never counts until they've been mailed and have had the whole reply period.
4. A route change voids a consent only if its bridge left the route or carries a heavier load, if any of the window lies outside the one that its request named, if the change revives the movement, or if it was a consent by silence and the bridge has become critical, since that needs a yes. No owner is asked again about a bridge that the change didn't touch, except by rules 8 and 9. So dates within those that an owner was asked about never cause a new request, unless they refused or the movement had expired.
5. An owner gets at most one request for each version of a route, and it covers all of their affected bridges.
6. Only a bridge's owner answers for it, and only a movement's planner sees it, changes its route or cancels it.
7. An owner's page and receipt depend on no other owner's bridges or answers.
8. A refusal of a heavier load, or of other dates, always leads to its owner being asked about the load and the window that are really planned. If the movement is over, that waits until it's revived.
9. Once staff have called an address wrong, no yes or silence from it helps to clear a movement, even for a bridge that left the route and came back. They learn nothing of the movements by doing so.
10. A movement that's over records no answer and sends no request. A cancelled one stays cancelled.
11. Each line of "The route as it stands" agrees with the load and the answer that the planner is shown for that entry at the same moment.
12. Opening an owner's page changes nothing, and listing a bridge at its foot doesn't let its link answer for that bridge.
13. Silence never consents to a request that was made after its bridge was refused in that movement, unless an earlier release made that request.
14. Mail to an address that the relay refuses holds up no mail to anyone else, wherever it is in the queue. It only takes its turn at the relay, as accepted mail does.

## Other rules
- A bridge is known by its owner and its exact name. If either changes, that's another bridge.
- A route may cross a bridge more than once. Its owner is asked once, about the heaviest load, and it's critical if any entry says so.
- A route with no bridges is cleared at once.
- Times are kept to the microsecond, and an offset may also be written as `+01` or `+0100`. In a route change, a null `window` is the same as none.
- A window that an earlier release saved may end after the year 9999. It's shown with its real year, and stays when a route is sent without a window, but sending it again gets 400.
- A request's mail and the top of its page show its own version's window. The foot of the page, a report or a notice shows the present one. Where there's no window, they say nothing of dates.
- Unless the movement is over, an owner's page ends with "The route as it stands", even if its request has no bridges left. That has a line for each of the owner's entries on the present route, in order and at the entry's own load, whichever request asked about it. They're numbered from 1 with no gaps, and with none it says "No bridges to show."
- A deadline that passed before expiry counts, even if the service was down until after it. One at or after `ends_at` doesn't, and none is applied once the movement is cancelled.
- Cancelling an expired movement makes it `cancelled`, so it can't be revived.
- On a cancelled movement, a route that could never be valid gets 400, as does an unknown owner. Any other gets 409, even if its window has ended.
- Short notice never shortens the reply period, so a movement may expire before its deadlines.
- A revived version is reported if it's cleared or blocked, whatever the movement was before, and not if it's waiting.
- A mail that's already on its way to the relay as the movement ends may still arrive.
- A notice of cancelling goes even to an owner whose request never did, and even if the window has ended by the time that the relay takes it.
- Every route that's sent is a new version, even if it's the same as the last. That alone asks nobody again.
- A retry with the same `Idempotency-Key`, within a day, gets the first reply and makes no new version, even if the route has changed since. A different request under that key gets 409.
- If a load gets lighter while its owner hasn't answered, the request stands, with the heavier figure and its deadline.
- If a no is recorded for a bridge whose latest request named a heavier load than the route now puts on it, or another window than the present one, its owner is asked at once about what's now planned. The refusal blocks until they say yes by the new link. One that an earlier release recorded is asked about when the planner next sends a route, even the same one, or the owner says no again.
- Any refusal that was recorded makes later requests need a yes, even one from a wrong address, or one that was changed to a yes at once. `was_refused` is true from then on, whatever the answer. Such a request still has a `reply_by`, as a critical bridge's does.
- A request that an earlier release made keeps what it said about silence, even if it's still queued, so `silence` can go with a true `was_refused`. A lifted refusal that such a release still remembered counts for every request after that.
- An address is called wrong for one owner, and for the mail that has set out so far. If staff enter it again, or another owner has it too, new requests to it count. The ended links stay ended.
- After a correction, a bridge on the route is asked about again if its latest request, or the answer that's on file, came through the wrong address. Its yes, silence or deadline is void, and a no still blocks.
- If a yes from the wrong address lifted a refusal, the refusal is back with its own time, and the bridge is asked about again. If the bridge is off the route, it blocks nothing and nobody is asked until it returns. The refusal doesn't come back while a later yes from another address is on file, unless that address is called wrong too. A yes that has been voided, as by leaving the route, isn't on file.
- A correction voids and restores in the same way on a movement that's over, but makes no version and mails nobody.
- A link counts as sent to each address that it was tried at, even if the relay was down or refused it, and capitals make no difference. So a correction replaces a queued request that was tried at the wrong address by one for the next version. Any other queued request just goes to the new address.
- A request from before addresses were saved counts as sent to the one that was on file at the upgrade. A refusal that had been lifted by then isn't remembered.
- To ask again, the service makes the movement's next version, with the same route and one request for all the bridges concerned. Other consents and deadlines stand. With nothing to ask, it makes no version.
- An answer counts only while its bridge is on the route. A yes has to come by the link of the bridge's latest request, and a no by any of that owner's links for the movement. The owner is told of each answer that wasn't recorded.
- A new reply period applies to versions that are made after it's set. A request that's already queued keeps its own.
- A mail is retried until the relay accepts it. If the relay refuses or defers it, that's every five minutes, and each such try is logged.
- A request that hasn't gone yet leaves out bridges that later versions took from it, and isn't sent if none are left.
- A planner is mailed when a version is cleared or blocked, and when the movement goes back to waiting. A report that has become untrue before it's sent is dropped, as it is if the movement is over, and an account with no address gets none.
- Staff see only their own movements, though they can make a token for any account. `ADMIN_TOKEN` keeps working if the first account is given a token.
- Names have up to 100 characters and a description up to 500, on one line. A load is in whole kilograms.
- One address may send 600 replies a minute.
