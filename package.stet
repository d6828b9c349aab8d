stet 55 sha384:26ddffcae810c9e652173bd82c143449b901fbec22662ef3d37be99e9c436ea6b13803723d2f2c6d0cbd96cded67af8a

// All that this program may access. If its code needs more, stet check says what to add.
limits src/main.stet
  may listen on ($HOST or 127.0.0.1):($PORT or 8080)
  may connect to $DATABASE_URL

  // A group's key counts as unchecked SQL, since it could name any table. So does reading the
  // accounts' roles inside a transaction.
  only src/roster, src/instructors may use db.unchecked
  only src/roster, src/ranks, src/gradings may use server/tables

  // A start retires the former head, and a head who hands over lowers their own role.
  only src/instructors may use members.allowed_by_app
