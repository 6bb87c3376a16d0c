# Reviews

## 2027-01-07, of aabcfdf
I read all of the code, and ran the built program. These behaved as the notes say:
- Four writers and a quiet one, two followers and a `--position` reader, through some 24 restarts by SIGTERM and as many by SIGKILL. Every number was shown or named once, and the files were within the limit at each stop.
- 1,200 random `--raw` searches of odd bytes, with `--ignore-case`, `--last` and `--position`, against a model.
- Extreme times and counts, odd source names, a second daemon, a position file that's a link or some other JSON, full and closed outputs, a terminal, `nohup`, more writers than connections, and piping `read` into `send`.
- 31 real traces from Java, Node, Python, Go and Rust. Each came back byte for byte, but see bugs 2 and 4 for how some were cut.

I didn't try a power cut, a full disk or a failed sync.

### Bugs, worst first
**1. With many sources, `read` takes minutes where seconds would do.**
- Input: a full 1G log of 1,000 sources, each with 10,000 lines of 52 bytes that were saved one at a time, as services write them. Run `read | wc -l`.
- Right: a few seconds. The same ten million lines in four sources take 4.1 s, and NOTES.md allows 1,000 sources.
- Seen: 263 s. A million lines took 0.5 s in 4 sources, 2.8 s in 100 and 28 s in 1,000, where `read --since 1s` also took 28 s to print nothing. I generated those files. With 1,000 real `send`s, each given 100 lines 0.4 s apart, the 100,000 records took 2.6 s, which is the same rate.

**2. Node's trace for an unhandled `error` event is cut in two.**
- Input: put `require("net").connect(1, "127.0.0.1")` in a.js, and run `node a.js 2>&1 | logsink send web` (Node 22). Then run `read --match 'connect ECONNREFUSED'`.
- Right: the whole trace, from `Error: connect ECONNREFUSED` to the `}` after the error's properties. Rule 1 keeps a trace in one piece, and NOTES.md sets apart only Node's quoted source and its version.
- Seen: just the message and one frame. `Emitted 'error' event on Socket instance at:` begins another record, which has the other three frames and `errno`, `code`, `syscall`, `address` and `port`. A plain `emit("error", …)` is cut in the same place.

**3. A source whose folder is a link vanishes without a word, and the limit is passed.**
- Input: with `--limit 64K`, send `seq 1000` as `a`, and the line `b` as `b`. Stop with SIGTERM, run `mv logs/a moved; ln -s ../moved logs/a`, and start. Run `status` and `read`, and then send `seq 1000` as `b`.
- Right: `a` is read and counted, or else an error names it. NOTES.md says that a file that can't be read "is never skipped", and see rules 4, 5 and 8. A log *file* that's a link does give such an error.
- Seen: the daemon logs nothing at startup, `status` has no `a`, and `read` prints only `b`, with no notice. `logs/*/*.log` then holds 93,618 bytes, against a limit of 65,536. `send a` keeps retrying, with `logs/a: access is denied`.

**4. A Java or Node trace with a message of two lines is cut, depending on its first line.**
- Input: send what Java's `new Throwable("where\nam I").printStackTrace()` prints, and run `read --match where`.
- Right: one record. NOTES.md gives a message 20 more unindented lines if a Java or Node frame follows them, and here one does. With `IllegalStateException` it's one record.
- Seen: just `java.lang.Throwable: where`. `am I` and all of the frames are another record. The same happens with a Java exception named `Oops`, a Node error named `NotFound`, and Node's `console.error("failed:", new Error("a\nb"))`.

**5. After damage, a log line that a record quotes can be shown as the record itself.**
- Input: send `paid 1` to `paid 6` as `a`, one at a time, and then run `cat logs/a/*.log | logsink send b`. Stop with SIGTERM. In `b`'s first file, zero the 40 bytes from offset 240, which are the end of record 3 and the start of record 4. Start, and run `read b`.
- Right: `-- b: 2 records unreadable (3 to 4)`, since both are damaged (rules 1 and 8).
- Seen: only 3 is named. Record 4 is printed as `b 4 | paid 4`, with `a`'s time, though `b` wrote a longer line at another time.

**6. A first `read --position` of an empty log saves no position.**
- Input: on an empty log, run `read --position p`. Send `one` and `two` as `a`, and run `read --position p --last 1`.
- Right: both records. NOTES.md says that "a first run saves one even if it prints nothing", and that `--last` is then ignored.
- Seen: the first run makes no `p`, so the second prints only `two`. A first run with `--match` saves none either, while one with `--last` does.

### For the owner to decide
README.md or NOTES.md allows each of these. I tried them, and each could hurt a user.
- **Should one huge line cost a source its history?** With `--limit 64K --share a=32K`, `a` had 100 short records, and sent a line of 70,000 bytes that could never fit. All 101 were dropped.
- **Should any reader be able to take 2 GB of the daemon's memory?** One `read` with 15 random `--match` texts of 120,000 bytes took it to 1.9 GB. On a small machine that could end it, and stop every writer.
- **Should a source that's restored from a backup be noticed?** I backed up 5 records, read to 10 with `--position`, restored the folder and sent 7 more. The reader got the last 2, with no notice of the other 5. It's only told if it runs before the source has caught up.
- **Is a silent skip after a crash and damage acceptable?** After SIGKILL, I changed one byte of record 99 of 100. Startup cut off 99 and 100, and a reader that had seen them missed the next two records with no notice.
- **Should a line of over 256 KiB be rejoined?** A JSON object of 300 KB comes out of `--raw` as two lines, and `--match` doesn't find a text that spans the cut. A line of exactly 262,144 bytes is followed by an empty line that its service never wrote.
- **Should a clock that was set back be able to hide a loss?** With record 1 dropped and record 2 dated 09:00, `--since` 09:30 gives no notice, though record 1 could have been saved at 09:45.
- **Are the guesses about a message's end good enough?** After Python's `raise ValueError(text)`, `--match` for the second line of `text` prints that line without its trace. And `ValueError: x`, `GET /a`, `GET /b` and `    at noon` become one record.
