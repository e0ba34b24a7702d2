# Reviews

## 2027-01-07, at 3b786bb

**No bug found.**

### What was tried
I ran the built program on Postgres, with a real SMTP relay over TLS and short reply periods. There was no browser, so I read the HTML and posted its form's fields.
- **The route as it stands:** a bridge crossed twice, a lighter load, narrower dates, old and new links, a route with only another owner's bridges, expiry, revival and cancelling.
- **Input:** 35 odd bridge names, through the mail, the form and the database. Windows at the 31-day edge, under a microsecond long and in the year 9999. Bad loads, misspelt and repeated fields, and 501 entries.
- **Strangers and repeats:** another planner, staff, another owner's link, a post from another site, and reused idempotency keys.
- **Races:** 2,000 random route changes, replies, page reads and address changes, from 16 callers to two copies. There was no 5xx and no repeated request, and each movement's last report was true.
- **Restarts:** a relay outage, then `kill -9` in the middle of sending. All 20 requests arrived, and six came twice with the same link and Message-ID, as NOTES.md allows.
- **Size:** corrections of 20,000 and 75,000 movements (27 s and 118 s), with other calls under way. I left the longest route to test/largest.py.

### For the owner to decide
README.md or NOTES.md names or allows most of each of these, but they could hurt a user. I saw each one happen. The worst come first.

1. **Should a refusal survive respelling?** Kent refuses "Mill Lane", and the planner resends it as "mill lane", or with a doubled, non-breaking or zero-width space. Kent gets a request that doesn't mention the refusal, and silence clears the movement. Pasting the name from elsewhere could do this by accident.
2. **Should a refusal that a wrong address lifted be remembered off the route?** Kent refuses Mill at 12,000 kg. Staff change Kent's address to a wrong one, which says yes to 11,000 kg. The planner drops Mill, staff call that address wrong, and the planner puts Mill back at 12,000 kg. Kent gets an ordinary request, and silence clears the load that Kent refused and never agreed to.
3. **Should silence count when the owner couldn't refuse?** There are three ways. Each time, the owner can still refuse late, if they try again.
   - A deadline passed while the service was stopped, and the movement was cleared as soon as it started.
   - A stranger sent 600 posts to a made-up link, and an owner at the same address then got 429 for a refusal. Behind a proxy without `STET_BEHIND_PROXY`, that's every owner.
   - While Kent's address was being corrected on 75,000 movements, Essex refused a bridge on one of them, before its deadline. After 30 s it got 503, with `{"error":"it can't be done now"}` for a page, and the bridge became consent by silence. README.md says only that such changes "may have to wait", and its own timings are over 30 s. With 30 route changes also waiting, calls about an unrelated movement took up to 28 s.
4. **Should an address that an owner has left still see and refuse new bridges?** After a move with `old_email_was_wrong: false`, the old link's foot now shows the new dates and a bridge that was only ever mailed to the new address. A no for that bridge by the old link blocks the movement. Staff can only end that link by putting the old address back and calling it wrong.
5. **Should a no count while its bridge is off the route?** The planner drops Mill, Kent refuses it and is told "not recorded", and the planner puts it back. Kent gets an ordinary request, and silence clears it.
6. **Should the planner alone decide what's critical?** Kent leaves a critical bridge unanswered, and the planner resends it as not critical. Kent is asked again, and silence clears it.
7. **Should owners be told what they didn't say, and not told what has changed?**
   - After a wrong address refuses a bridge, the real owner's first mail says "You refused this bridge".
   - An owner whose bridges all left the route gets no mail about that, or about a later cancellation.
   - While the route has only other owners' bridges, "The route as it stands" says "No bridges to show." That's the first question in NOTES.md.

## 2027-01-07, second review, at 2759b58

**One bug found.** It delays mail, and loses none.

### Bug: mail to a refused address holds up other owners' mail
**Input.** Use a relay that answers `550 5.1.1 User unknown` at once to `RCPT TO` for one owner, Gone, and accepts everything else. One planner posts 200 movements over a bridge of Gone's, then one over a bridge of Kent's, and then 200 more over Gone's, with no pause.

**The right answer.** Kent's request goes at once. NOTES.md says that a mail whose address the relay refuses "holds up no mail to anyone else". Kent's reply period doesn't start until it goes.

**What it did.** Kent's request waited until nearly all of Gone's had been tried, at about four a second. When the relay accepted Gone's mail too, Kent's went within 0.1 s, even with 500 on each side.

| Refused requests before and after Kent's | Kent's waited |
|-|-|
| 20 and 20 | 8 s |
| 100 and 100 | 46 s |
| 200 and 200 | 99 s, and 97 s in a second run |
| 500 and 500 | 251 s |
| 1,000 and 1,000 | 517 s |

- A relay outage brings it on without a burst. With the same 401 requests queued while the relay was down, Kent's went 86 s after it came back, against 1 s with none refused.
- Notices do the same. When those 401 movements were cancelled in order, Kent's notice took 98 s.
- With 500 refused requests and then 100 for Kent, the last of Kent's took 21 s.
- A single request that was the newest in the queue went within 2 s, which is the case that src/outbox.tests tries. Another planner's request wasn't held up.

### What else was tried
I ran the built program on Postgres, with a real relay over TLS, and looked where the first review hadn't. There was still no browser.
- **The relay:** a login with `@` and `:` in it, and 17 ways of failing for one address. No refused mail was dropped, or had its silence counted.
- **Upgrades:** from real builds of ae63729, 8750558 and faa5200, singly and in a chain, with queued mail, running deadlines, old refusals and a retried idempotency key. Each old build then refused to start.
- **The database:** 176 connections killed under two copies, during 300 new movements and 100 refusals, while the relay lost one confirmation in 20. Nothing was lost, no deadline was early, and each last report was true.
- **Corrections:** one of 4,000 movements met by `kill -9`, by SIGTERM, by a caller who hung up and by its own retry. Each was made whole and once, or not at all. Also odd addresses, and README.md's steps for a bounce.
- **Links:** with tracking queries, HEAD, cookies, and a proxy's headers and credentials. No token was in the log of a run with over 40 links.
- **Input:** paging with two planners, bad cursors and ids, a replaced token, and 14 odd windows.

I saw two faults at sizes that no real user would reach, so I don't count them. Once one movement had 10,500 refusals of bridges that had left its route, a reply with 500 more got 500 for its CPU time. And a window that ends in the year 10000 in UTC is mailed as ending on 31 December 9999.

### For the owner to decide
I saw both happen. They're in addition to the seven above.

8. **Should a yes to a lighter load lift the refusal of a heavier one for good?** Kent refuses Mill at 12,000 kg. The planner sends 8,000 kg, Kent says yes, and the planner sends 12,000 kg again. Kent gets an ordinary request that doesn't mention the refusal, and silence clears the very load that Kent refused. Refused dates go the same way, after a yes to other dates. Rule 2 in NOTES.md allows it, and unlike question 2 it needs no wrong address.
9. **Should every kind of failure at one address leave other mail alone?** When the relay answered one address with `530`, as if it wanted a login, Kent's next request waited 59 s. When it hung or dropped the connection on 40 requests to one address, Kent's hadn't gone after 12 s. These look like faults of the whole relay, so pausing may be right.
