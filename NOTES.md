# Notes

## Open questions
- **How are shares set?** The spec doesn't say. `--share NAME=SIZE` fixes a source's share, and the other sources split the rest of the limit equally. So a new source shrinks those equal shares, but never a fixed one.
- **What should a writer do while the daemon is down, or the disk is failing?** It waits, so its service blocks once the pipe is full. Dropping instead would lose records that nobody could count.
- **Is a repeat better than a loss?** We take it to be. If the daemon crashes between saving records and confirming them, the writer sends them again, and they're stored twice.
- **Who may use the log?** Anyone who may open the socket can read it all, and write under any name.

## Rules that must always hold
1. My lines come back as I wrote them and in order, never mixed with another writer's, and my stack traces stay in one piece.
2. For each source, records received equal records kept plus records reported dropped.
3. While my source is within its share, it loses nothing, however noisy the others are.
4. The log's files never hold more bytes than the limit.
5. When I follow the log or resume from a saved position, each later record is either shown to me or named as gone, even across rotations and restarts.
6. A reader that has stalled never delays a writer.
7. A record that was confirmed to its writer, or shown to a reader, survives a crash or a power cut.
