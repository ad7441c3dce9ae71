stet 55 sha384:26ddffcae810c9e652173bd82c143449b901fbec22662ef3d37be99e9c436ea6b13803723d2f2c6d0cbd96cded67af8a

// All that this program may access. If its code needs more, stet check says what to add.
limits src/main.stet
  may read anything  // A request can name any path, and has to be resolved to be refused.
  may edit anything  // The policy says where the log is,
  may run anything   // and which program to run.
  only src/supervisor, src/leftovers, src/relays, src/waker may use programs
  only src/supervisor, src/audit may use ProcessControl.umask
  only src/audit may use files except files.read
