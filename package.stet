stet 55 sha384:26ddffcae810c9e652173bd82c143449b901fbec22662ef3d37be99e9c436ea6b13803723d2f2c6d0cbd96cded67af8a

// It writes only in the ledger. It may read anything because finding the real path of a campaign's
// folder, or of a file that a process has open, counts as reading there.
limits src/main.stet
  may read anything
  may edit $1
  only src/procfs may use system.Path.any_links
  only src/measurements may use io.open_appender
