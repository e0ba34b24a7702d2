# Reviews

## 2027-01-07, at 3b786bb

**No bug found.**

### What was tried
I ran the built program on Postgres, with a real SMTP relay over TLS and short reply periods. There was no browser, so I read the HTML and posted its form's fields.
- **The route as it stands:** a bridge crossed twice, a lighter load, narrower dates, old and new links, a route with only another owner's bridges, expiry, revival and cancelling.
- **Input:** 35 odd bridge names, through the mail, the form and the database. Windows at the 31-day edge, under a microsecond long and in the year 9999. Bad loads, misspelt and repeated fields, and 501 entries.
- **Strangers and repeats:** another planner, staff, another owner's link, a post from another site, and reused idempotency keys.
- **Races:** 2,000 random route changes, replies, page reads and address changes, from 16 callers to two copies. There was no 5xx and no repeated request, and each movement's last report was true.
- **Restarts:** a relay outage, then `kill -9` in the middle of sending. All 20 requests arrived, and six came twice with the same link and Message-ID, as NOTES.md allows.
- **Size:** corrections of 20,000 and 75,000 movements (27 s and 118 s), with other calls under way. I left the longest route to test/largest.py.

### For the owner to decide
README.md or NOTES.md names or allows most of each of these, but they could hurt a user. I saw each one happen. The worst come first.

1. **Should a refusal survive respelling?** Kent refuses "Mill Lane", and the planner resends it as "mill lane", or with a doubled, non-breaking or zero-width space. Kent gets a request that doesn't mention the refusal, and silence clears the movement. Pasting the name from elsewhere could do this by accident.
2. **Should a refusal that a wrong address lifted be remembered off the route?** Kent refuses Mill at 12,000 kg. Staff change Kent's address to a wrong one, which says yes to 11,000 kg. The planner drops Mill, staff call that address wrong, and the planner puts Mill back at 12,000 kg. Kent gets an ordinary request, and silence clears the load that Kent refused and never agreed to.
3. **Should silence count when the owner couldn't refuse?** There are three ways. Each time, the owner can still refuse late, if they try again.
   - A deadline passed while the service was stopped, and the movement was cleared as soon as it started.
   - A stranger sent 600 posts to a made-up link, and an owner at the same address then got 429 for a refusal. Behind a proxy without `STET_BEHIND_PROXY`, that's every owner.
   - While Kent's address was being corrected on 75,000 movements, Essex refused a bridge on one of them, before its deadline. After 30 s it got 503, with `{"error":"it can't be done now"}` for a page, and the bridge became consent by silence. README.md says only that such changes "may have to wait", and its own timings are over 30 s. With 30 route changes also waiting, calls about an unrelated movement took up to 28 s.
4. **Should an address that an owner has left still see and refuse new bridges?** After a move with `old_email_was_wrong: false`, the old link's foot now shows the new dates and a bridge that was only ever mailed to the new address. A no for that bridge by the old link blocks the movement. Staff can only end that link by putting the old address back and calling it wrong.
5. **Should a no count while its bridge is off the route?** The planner drops Mill, Kent refuses it and is told "not recorded", and the planner puts it back. Kent gets an ordinary request, and silence clears it.
6. **Should the planner alone decide what's critical?** Kent leaves a critical bridge unanswered, and the planner resends it as not critical. Kent is asked again, and silence clears it.
7. **Should owners be told what they didn't say, and not told what has changed?**
   - After a wrong address refuses a bridge, the real owner's first mail says "You refused this bridge".
   - An owner whose bridges all left the route gets no mail about that, or about a later cancellation.
   - While the route has only other owners' bridges, "The route as it stands" says "No bridges to show." That's the first question in NOTES.md.
