stet 55 sha384:26ddffcae810c9e652173bd82c143449b901fbec22662ef3d37be99e9c436ea6b13803723d2f2c6d0cbd96cded67af8a

// All that this program may access. If its code needs more, stet check says what to add.
limits src/main.stet
  may read args, /etc/localtime, /usr/share/zoneinfo
  may edit $--book, workshop.json
  only src/main may use files
  // The excuses for older books aren't for the library's users, whose modules are in src/ too.
  only src/book may use src/workshop.Workshop.restore_poem, src/workshop.Workshop.restore_draft
  only src/book may use src/workshop.Workshop.restore_turn, src/workshop.Workshop.restore_student
  only src/workshop may use src/turn.Turn.waive_price, src/roster.Roster.restore
