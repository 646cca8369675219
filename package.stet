stet 55 sha384:26ddffcae810c9e652173bd82c143449b901fbec22662ef3d37be99e9c436ea6b13803723d2f2c6d0cbd96cded67af8a

// All that this program may access. If its code needs more, stet check says what to add.
limits src/main.stet
  // Only the table, /proc and the last byte of the profile's file are read. But the links in
  // /proc/PID/fd may lead anywhere, and they're followed to ask which pipe, socket or file that is.
  may read anything
  // A standard stream's file is opened only to make that stream append.
  may edit $--out, /dev/stdout, /dev/stderr
  may run anything
  only src/job, src/witness, src/memory may use programs
  only src/job may use exec.any_program
  only src/descriptors may use Path.any_links
