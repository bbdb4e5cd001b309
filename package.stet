stet 55 sha384:26ddffcae810c9e652173bd82c143449b901fbec22662ef3d37be99e9c436ea6b13803723d2f2c6d0cbd96cded67af8a

// All that this program may access. If its code needs more, stet check says what to add.
limits src/main.stet
  // A link in the archive may reach the card by any route, so its target is looked up anywhere.
  may read anything
  may edit $--save
  only src/listing, src/reading, src/links, src/watching, src/flushing, src/check, src/patterns, src/saving may use files
