stet 55 sha384:26ddffcae810c9e652173bd82c143449b901fbec22662ef3d37be99e9c436ea6b13803723d2f2c6d0cbd96cded67af8a

// All that this program may access. If its code needs more, stet check says what to add.
limits src/main.stet
  may listen on ($HOST or 127.0.0.1):($PORT or 8080)
  may connect to $DATABASE_URL

  // A group's key counts as unchecked SQL.
  only src/timelines may use db.unchecked

  // To end the session of a copy that has frozen. src/database.stet lists what it may name.
  only src/stalls may use tables.any_views_and_functions

  // So no statement can write a table that's declared as only readable.
  nobody may use other opt-outs
