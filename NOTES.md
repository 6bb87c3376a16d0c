# Notes

## Rules that must always hold
README.md gives the exceptions, under Known limits.

1. My lines come back as I wrote them and in order, never mixed with another writer's, and my stack traces stay in one piece. However long my lines are, no empty line is added to them, and none is taken away.
2. For each source, records received equal records kept plus records reported dropped.
3. While my source is within its share, it loses nothing, however noisy the others are.
4. The log's files never hold more bytes than the limit.
5. No loss is hidden from me. When I follow the log, resume from a saved position or search, each record that could be in my answer is either shown or named as gone, even across rotations, trims and restarts.
6. A search prints every kept record that it selects, whole and once, and no other.
7. With `--raw`, I get the same records in the same order, and every line on standard output is text that a service wrote.
8. A reader never holds up a writer or a stop, whether it has stalled or is making a long search.
9. A record that was confirmed to its writer survives a crash or a power cut. So does one that was shown to a reader, except after a failed sync.
10. After a clean stop, a source's count of records received never falls, and each number still means the same record. That holds whether its newest records were changed, cut short or emptied, and whether before or after the stop. Readers are told of those records, and are shown every undamaged one.
11. The daemon never changes or removes another program's file.
12. My log stays private to me, and only one daemon ever writes to its folder.

## Other rules
**Records**
- A line continues the record before it if it's indented, begins with `Caused by:`, or belongs to a Python, Go, Node or Rust trace. Any other line begins a record. So do Python's syntax errors and exception groups, though they're indented.
- A line that has `http: panic serving` or `http2: panic serving` anywhere in it begins a Go trace. Node's `Emitted 'error' event` continues a record that has Node's frames.
- What a runtime prints around a trace is in records of its own: Node's quoted source and its version, Go's `runtime:` lines, and Python's `Exception in thread`.
- A message's further unindented lines stay in its trace if that resumes after them: with a Java or Node frame, a goroutine, Rust's backtrace or its note about one, or a chained Python exception. A line that looks like the start of another trace ends the message.
- Python's last exception has no end mark, and nor does a second Rust panic without a backtrace. As many later lines are joined as Python's quoted `raise` has `\n`s.
- A record is complete once the writer's input has been quiet for 250 ms. An unfinished line waits for its newline, or for the writer to end or die.
- A trace that's too long for one record goes on in the next.
- A record's time is when the daemon saved it. Sources are merged by time, so setting the clock back can change how they interleave, but never the order within one.

**Space**
- The limit counts the bytes in the log files, including some 50 for each record's header. K, M and G are powers of 1,024.
- If the daemon crashes or the disk fails while a trim shortens a file, that whole file is dropped.
- Records that don't fit even when their source has lost all its older ones are dropped as they arrive, and counted. Of records that arrive together, just the oldest go, and no more than a trim may take, at any size of share.
- With `--limit 256M`, a source that borrows with a share of 64K makes a send take at most three times as long as with half of the limit, `du` is at most a tenth over the limit, and a start with `--limit 25M` takes at most 2 s.
- A source counts toward the equal shares from its first record on, until it's retired.

**Writers**
- A source's name is 1 to 64 letters, digits or `. _ - @`, and doesn't begin with a dot. Several writers may use one name.
- A writer also waits while the daemon's disk is failing. While it waits, its service blocks once the pipe is full.
- `send` exits with 0 only when all of its input is durable, or counted as dropped. With `--wait`, it exits with 1 once it has been unable to reach the daemon, or to have it save, for that long. A daemon that's connected but silent gets up to 2 s more, and may still save what it was sent.
- Stopping the daemon with SIGTERM repeats no record, as long as it can finish within 10 s.

**Readers**
- A reader that's killed, or is stopped while its output is blocked, may repeat some lines when it resumes.
- A source that was deleted, or that ends before the reader's position, is read from its start, with a notice.
- Records whose file was damaged or removed by someone else are reported as `unreadable`, and `status` may still count them as kept.
- Readers may have half of the daemon's connections, whose number depends on its memory and its limit on open files. A follower beyond that waits for a place, and any other reader fails.
- A reader costs the daemon memory for about 2 MiB of records, one more record from each of its sources, and a page of text. A page ends with a whole record, so a huge trace of short lines can make it tens of megabytes. `--last` adds a few megabytes at most, whatever N and the log's size.
- On a terminal, `read` replaces control characters. A pipe gets the exact bytes.
- With `--raw`, a notice has the same words, and comes ahead of its page of text, so it may come before some earlier records. If it can't be written, `read` ends as it does when standard output fails, and its position doesn't move past that notice.

**Searches**
- `--since` selects records saved at or after its time, and `--until` those saved before it. Each record is judged by its own time, even if the clock was set back.
- A time is in RFC 3339's form, with a zone. An age is a whole number and one of `s`, `m`, `h` and `d`, counted back once, when the command starts.
- `--match` selects records whose text contains exactly those bytes. A text with a newline in it can match across a record's lines. `--ignore-case` only makes A to Z equal a to z.
- `--last N` keeps each source's newest N records of those that the other options select. If the clock was set back, sources may then interleave differently than in a plain `read`.
- A `dropped` or `unreadable` notice is printed with its whole range, unless the source's nearest readable record after it was saved before `--since`, its nearest readable record before it was saved at or after `--until`, or `--last N` has N selected records after it. If a trim overtakes a search, the range begins where the search had got to.
- `--since`, `--until` and `--last` choose among the records that are there when `read` first reaches the daemon. With `--follow` or `--position`, every later match is shown and every later gap is named. Otherwise later records are left out.
- With a saved position, `--new` is ignored. A first run saves a position even if it prints nothing.
- A position remembers its `--match` texts as they were typed, in any order, but not `--raw`. With any other search, or with none, `read` exits with 1, prints no record and leaves the position unchanged.
- Finding nothing exits with 0. For a named source that the log doesn't have, `read` says so once on standard error, and goes on.
- These are wrong command lines: a bad time or N, an empty text, `--since` later than `--until`, `--ignore-case` without `--match`, `--until` with `--follow` or `--position`, and `--new` with `--since`, `--until` or `--last`.
- On a full 1G log of four sources, `--last 10` answers within 0.2 s, and any search takes at most twice as long as a plain `read`, unless it has very many texts.

**Stops and damage**
- A clean stop leaves each source an empty newest file, whose name holds the count. With 1,000 sources it finishes within 10 s. After any other end, startup begins those files.
- A stop that can't do that for some source still does it for the others, logs why, and exits with 1.
- If a sync fails, and the daemon ends before it has cut those records off, the next run shows them to readers. If a power cut then loses them, they're reported as `unreadable`. Their numbers aren't used again, unless that next run couldn't begin a new file either, which it logs. To repair this would take a copy of each source's newest file, and the limit comes first.
- A file that can't be read or removed gives an error that names it, and is never skipped. So if the source that has to be trimmed can't be, every write that needs the room waits, and a file that can't be read at all ends a `read` that includes its source.
- If someone lengthens a file while the daemon runs, records that this pushes past its old end are `unreadable` until the folder is read again, at the next start at the latest.
- If the daemon rereads a source's folder after a failure, and finds a log file that someone else numbered beyond the last record, it treats that as a failing disk until the file is removed or it restarts.

**Folders**
- A folder under `--dir` that isn't a source's has no share. Startup logs that it's leaving one alone, if it has files that are named like the log's.
- If a new source's folder holds another program's files, `send` exits with 1 at its first record and names the folder, with or without `--wait`.
- If a source's `id` is deleted while the daemon runs, it's put back at that source's next change. But if the folder has become another program's, the source's records count as dropped, its `send` fails, and a stop exits with 1.
- The daemon creates the log's folder with mode 700. If that's moved or removed, it goes on in a new one at its next write or its stop, and gives it that mode even if someone else made it. Every source keeps its count, and the records that aren't in the new folder count as dropped. Until then, a second daemon can start there.
- If a second daemon has that folder, the first changes nothing there. Nor does it take over a log that the second has left, since the two may have given one number to different records. Its writers wait as for a failing disk, and a stop exits with 1, until the folder is moved away or the daemon is restarted.
- A `read` fails, and a follower waits, while the path leads to a folder that the daemon hasn't taken.

**Commands**
- Whoever may open the socket may read the whole log, and write under any name.
- Every command exits with 2 for a wrong command line, and with 1 for any other failure.
