stet 55 sha384:26ddffcae810c9e652173bd82c143449b901fbec22662ef3d37be99e9c436ea6b13803723d2f2c6d0cbd96cded67af8a

// All that this program may access. If its code needs more, stet check says what to add.
limits src/main.stet
  may listen on ($HOST or 127.0.0.1):($PORT or 8080)
  may connect to $DATABASE_URL
  may connect to $SMTP

  // One file says which rows a statement can reach. Plain SQL can reach any.
  only src/access may use server/tables
  only src/store may use src/access.consents, src/access.movements_to_change
  only src/store may use src/requests.ask_owners, src/notices.tell_owners
  only src/replies may use src/access.planner_of_link
  only src/corrections may use src/access.planner_of_movement, src/access.requests_for_staff
  only src/deadlines may use src/access.request_deadlines
  nobody may use db.unchecked
