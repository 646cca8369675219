# Notes

## Open questions about the spec
- **Should the network be a kind of wait?** The spec names five kinds, and the network isn't one. The
  kernel also gives a TCP read the same name as a terminal read. So these waits are unknown, and the
  profile prints the routine's name with a remark from the table.
- **When is a thread "permanently idle"?** Pools run briefly as they start and stop, so this is taken
  to mean at rest for nine tenths of its process's time. A whole process is never set aside.
- **Is reading a child's output a wait for that child?** The kernel calls it a wait for a pipe, and so
  does the profile. The parent and the child then share the time.

## Rules that must always hold
1. No time is lost or counted twice: the shares add up to the elapsed time.
2. While a parent waits for a child that can be seen, the time goes to what the child is doing.
3. A wait whose name is hidden, or isn't in my table, is called unknown. It's never guessed.
4. Idle threads don't drown out the real wait, however many there are.
5. Setting threads aside never hides work, a wait for a disk, a file lock or a child, or a whole
   program.
6. My job runs once, as it would have without the profiler, and I get its exit code.
