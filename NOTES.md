# Notes

## Open questions
- Should a daemon take over the log that a second daemon left in its folder's place? The two may have given one number to different records, so for now its writers go on waiting after the second has stopped, until it's restarted or that log is moved away.

## Rules that must always hold
1. My lines come back as I wrote them and in order, never mixed with another writer's, and my stack traces stay in one piece. The limits are under Records, and in README.md.
2. For each source, records received equal records kept plus records reported dropped.
3. While my source is within its share, it loses nothing, however noisy the others are.
4. The log's files never hold more bytes than the limit.
5. When I follow the log or resume from a saved position, each later record is either shown to me or named as gone, unless it doesn't match my search, even across rotations and restarts. The limits are failed syncs, and damage without a clean stop, under Stops and damage, and sources that were retired or restored, in README.md.
6. A reader that has stalled never delays a writer.
7. A record that was confirmed to its writer survives a crash or a power cut. So does one that was shown to a reader, except after a failed sync, under Stops and damage.
8. After a clean stop, a source's count of records received never falls, and each number still means the same record. That holds whether its newest records were changed, cut short or emptied, and whether before or after the stop. Readers are told of those records, and are shown every undamaged one.
9. A search prints every kept record that it selects, whole and once, and no other.
10. A search never hides a loss. If a gone record could have been in my answer, I'm told, even if it's trimmed while I search. The limit is a clock that was set back, under Searches.
11. A search, however long, never holds up a writer or a stop.
12. With `--raw`, every line on standard output is text that a service wrote.
13. `--raw` never changes which records are printed, or their order.
14. The daemon never changes or removes another program's file. README.md gives the limit, under Known limits.
15. My log stays private to me, and only one daemon ever writes to its folder.
16. However long my lines are, no empty line is added to them, and none is taken away.

## Other rules
**Records**
- A line continues the record before it if it's indented, begins with `Caused by:`, or belongs to a Python, Go, Node or Rust trace. Python's syntax errors and exception groups begin a record, though they're indented.
- A line that has `http: panic serving` or `http2: panic serving` anywhere in it begins a Go trace. Node's `Emitted 'error' event` continues a record that has Node's frames.
- What a runtime prints around a trace is in records of its own: Node's quoted source and its version, Go's `runtime:` lines, and Python's `Exception in thread`.
- A trace's message may have 20 more unindented lines, if the trace resumes after them: with a Java or Node frame, a goroutine, Rust's backtrace or its note about one, or a chained Python exception. So up to 20 records after a message are held back until that's known, and ordinary lines are joined to a trace if it seems to resume after them. A line that looks like the start of another trace ends the message.
- Python's last exception has no end mark, and nor does a second Rust panic without a backtrace. As many later lines are joined as Python's quoted `raise` has `\n`s. Any other unindented line begins a record, with no further guessing.
- A record is complete once the writer's input has been quiet for 250 ms. An unfinished line waits for its newline, or for the writer to end or die.
- A record holds at most 256 KiB, not counting the newline of a line that fills it. A longer trace or line goes on in the next record, and loses nothing. No piece of a line is empty.
- A record's time is when the daemon saved it. Sources are merged by time, so setting the clock back can change how they interleave, but never the order within one.

**Space**
- `--share NAME=SIZE` fixes a source's share, and the other sources split the rest of the limit equally. So a new source shrinks those equal shares, but never a fixed one.
- The limit counts the bytes in the log files, including some 50 for each record's header. It doesn't count the file system's own overhead. K, M and G are powers of 1,024.
- A trim may take a source down to seven eighths of its share, and one record more. If the daemon crashes or the disk fails while it shortens a file, that whole file is dropped.
- Records that don't fit even when their source has lost all its older ones are dropped as they arrive, and counted. Of records that arrive together, just the oldest go, and no more than a trim may take, at any size of share.
- Borrowing costs about the same at any size of share. With `--limit 256M`, a share of 64K makes a send take at most three times as long as half of the limit does, `du` is at most a tenth over the limit, and a start with `--limit 25M` takes at most 2 s.
- A lower limit applies as soon as the daemon starts.
- A source counts toward the equal shares from its first record on. To retire one, stop the daemon and delete its folder.
- There may be 1,000 sources, and more only if they have fixed shares. `send` fails for another.
- A source's name is 1 to 64 letters, digits or `. _ - @`, and doesn't begin with a dot. Several writers may use one name.

**Writers**
- A writer waits while the daemon is down or its disk is failing, so its service blocks once the pipe is full.
- A repeat is better than a loss. If the daemon crashes between saving records and confirming them, the writer sends them again, and they're stored twice.
- `send` exits with 0 only when all of its input is durable, or counted as dropped. With `--wait`, it exits with 1 once it has been unable to reach the daemon, or to have it save, for that long. A daemon that's connected but silent gets up to 2 s more, and may still save what it was sent.
- After SIGTERM, SIGINT or SIGHUP, `send` goes on for up to 5 s, to pass on its service's last words.
- Stopping the daemon with SIGTERM repeats no record, as long as it can finish within 10 s.

**Readers**
- A position is saved after its lines are printed. So a reader that's killed, or is stopped while its output is blocked, may repeat some lines, but it skips none.
- A source that was deleted, or that ends before the reader's position, is read from its start, with a notice.
- Records whose file was damaged or removed by someone else are reported as `unreadable`, and `status` may still count them as kept.
- Readers may have half of the daemon's connections, whose number depends on its memory and its limit on open files. A follower beyond that waits for a place, and any other reader fails.
- A reader costs the daemon memory for about 2 MiB of records, one more record from each of its sources, and a page of text. A page ends with a whole record, so a huge trace of short lines can make it tens of megabytes. `--last` adds a few megabytes at most.
- On a terminal, `read` replaces control characters. A pipe gets the exact bytes.
- `--raw` leaves out each line's label, up to the one space after its `|` or `+`. Every line ends with a newline, and nothing is put between records or sources.
- With `--raw`, the notices of dropped or unreadable records and of a replaced log go to standard error, in the same words. Each comes ahead of its page of text, so it may come before some earlier records. If one can't be written, `read` ends as it does when standard output fails, and its position doesn't move past that notice.
- `--raw` isn't part of a search, so a position works with it or without it.

**Searches**
- `--since` selects records saved at or after its time, and `--until` those saved before it. Each record is judged by its own time, even if the clock was set back.
- A time is in RFC 3339's form, with a zone. An age is a whole number and one of `s`, `m`, `h` and `d`, counted back once, when the command starts.
- `--match` selects records whose text contains exactly those bytes, and any one of several is enough. A text with a newline in it can match across a record's lines. `--ignore-case` only makes A to Z equal a to z.
- `--last N` keeps each source's newest N records of those that the other options select. If the clock was set back, sources may then interleave differently than in a plain `read`.
- A `dropped` or `unreadable` notice is printed with its whole range, unless the source's nearest readable record after it was saved before `--since`, its nearest readable record before it was saved at or after `--until`, or `--last N` has N selected records after it. A clock that was set back can mislead the first two. If a trim overtakes a search, the range begins where the search had got to.
- `--since`, `--until` and `--last` choose among the records that are there when `read` first reaches the daemon. With `--follow` or `--position`, every later match is shown and every later gap is named. Otherwise later records are left out.
- With a saved position, `--since` and `--last` are ignored, as `--new` is. A first run saves one even if it prints nothing. README.md gives the limit for an empty log.
- A position remembers the set of `--match` texts, as they were typed, and whether case was ignored. With any other search, or with none, `read` exits with 1, prints no record and leaves it unchanged. One that was saved without `--match` works only without it.
- Finding nothing exits with 0. For a named source that the log doesn't have, `read` says so once on standard error, and goes on.
- A search whose texts don't fit in a request of 2 MiB exits with 1.
- These are wrong command lines: a bad time or N, an empty text, `--since` later than `--until`, `--ignore-case` without `--match`, `--until` with `--follow` or `--position`, and `--new` with `--since`, `--until` or `--last`.
- On a full 1G log of four sources, `--last 10` answers within 0.2 s, and any search takes at most twice as long as a plain `read`. README.md gives the limit for very many texts. Memory grows with neither N nor the log.

**Stops and damage**
- A clean stop is one by SIGTERM that exits with 0. It leaves each source an empty newest file, whose name holds the count. With 1,000 sources it finishes within 10 s.
- A stop that can't do that for some source still does it for the others, logs why, and exits with 1.
- After any other end, startup begins those files. Damage at a source's end is then cut off as an interrupted write, and logged, and its numbers are used again.
- The limit outranks repairing a failed sync, which would take a copy of each source's newest file. If a sync fails, and the daemon ends before it has cut those records off, the next run shows them to readers, and a later power cut loses them. They were never confirmed, so their writer sends them again, and they're reported as `unreadable`. Their numbers aren't used again, unless that next run couldn't begin a new file either, which it logs.
- A file that can't be read or removed gives an error that names it, and is never skipped. So if the source that has to be trimmed can't be, every write that needs the room waits, and a file that can't be read at all ends a `read` that includes its source.
- If someone lengthens a file while the daemon runs, records that this pushes past its old end are `unreadable` until the folder is read again, at the next start at the latest.

**The daemon**
- A folder under `--dir` is a source's just if it has a file `id` of 16 digits in lower-case hex. Any other is left alone and has no share. Startup logs that if the folder has files that are named like the log's.
- A new source takes a folder that's missing or empty. If anything else is in it, `send` exits with 1 at its first record and names the folder, with or without `--wait`.
- If a source's `id` is deleted while the daemon runs, it's put back at that source's next change, provided that the folder holds just files with the names and sizes that the daemon left. Otherwise the folder is another program's: the source's records count as dropped, its `send` fails, and a stop exits with 1.
- If it rereads a source's folder after a failure, and finds a log file that someone else numbered beyond the last record, it treats that as a failing disk until the file is removed or the daemon restarts.
- Whoever may open the socket may read the whole log, and write under any name.
- It prints `ready` once it's listening, and creates its folder private to its user. Only one may use a folder.
- If its folder is moved or removed, it goes on in a new one at its next write or its stop. That has mode 700, even if someone else made it. Every source keeps its count, and the records that aren't in the new folder count as dropped. Until then, a second daemon can start there.
- If a second daemon has that folder, or has left records in it, the first changes nothing there. Its writers wait as for a failing disk, and a stop exits with 1. A `read` fails, and a follower waits, while the path leads to a folder that the daemon hasn't taken.
- Every command exits with 2 for a wrong command line, and with 1 for any other failure.
