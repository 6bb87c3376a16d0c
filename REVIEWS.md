# Reviews

## 2027-01-07, of aabcfdf
I read all of the code, and ran the built program. These behaved as the notes say:
- Four writers and a quiet one, two followers and a `--position` reader, through some 24 restarts by SIGTERM and as many by SIGKILL. Every number was shown or named once, and the files were within the limit at each stop.
- 1,200 random `--raw` searches of odd bytes, with `--ignore-case`, `--last` and `--position`, against a model.
- Extreme times and counts, odd source names, a second daemon, a position file that's a link or some other JSON, full and closed outputs, a terminal, `nohup`, more writers than connections, and piping `read` into `send`.
- 31 real traces from Java, Node, Python, Go and Rust. Each came back byte for byte, but see bugs 2 and 4 for how some were cut.

I didn't try a power cut, a full disk or a failed sync.

### Bugs, worst first
**1. With many sources, `read` takes minutes where seconds would do.**
- Input: a full 1G log of 1,000 sources, each with 10,000 lines of 52 bytes that were saved one at a time, as services write them. Run `read | wc -l`.
- Right: a few seconds. The same ten million lines in four sources take 4.1 s, and NOTES.md allows 1,000 sources.
- Seen: 263 s. A million lines took 0.5 s in 4 sources, 2.8 s in 100 and 28 s in 1,000, where `read --since 1s` also took 28 s to print nothing. I generated those files. With 1,000 real `send`s, each given 100 lines 0.4 s apart, the 100,000 records took 2.6 s, which is the same rate.

**2. Node's trace for an unhandled `error` event is cut in two.**
- Input: put `require("net").connect(1, "127.0.0.1")` in a.js, and run `node a.js 2>&1 | logsink send web` (Node 22). Then run `read --match 'connect ECONNREFUSED'`.
- Right: the whole trace, from `Error: connect ECONNREFUSED` to the `}` after the error's properties. Rule 1 keeps a trace in one piece, and NOTES.md sets apart only Node's quoted source and its version.
- Seen: just the message and one frame. `Emitted 'error' event on Socket instance at:` begins another record, which has the other three frames and `errno`, `code`, `syscall`, `address` and `port`. A plain `emit("error", …)` is cut in the same place.

**3. A source whose folder is a link vanishes without a word, and the limit is passed.**
- Input: with `--limit 64K`, send `seq 1000` as `a`, and the line `b` as `b`. Stop with SIGTERM, run `mv logs/a moved; ln -s ../moved logs/a`, and start. Run `status` and `read`, and then send `seq 1000` as `b`.
- Right: `a` is read and counted, or else an error names it. NOTES.md says that a file that can't be read "is never skipped", and see rules 4, 5 and 8. A log *file* that's a link does give such an error.
- Seen: the daemon logs nothing at startup, `status` has no `a`, and `read` prints only `b`, with no notice. `logs/*/*.log` then holds 93,618 bytes, against a limit of 65,536. `send a` keeps retrying, with `logs/a: access is denied`.

**4. A Java or Node trace with a message of two lines is cut, depending on its first line.**
- Input: send what Java's `new Throwable("where\nam I").printStackTrace()` prints, and run `read --match where`.
- Right: one record. NOTES.md gives a message 20 more unindented lines if a Java or Node frame follows them, and here one does. With `IllegalStateException` it's one record.
- Seen: just `java.lang.Throwable: where`. `am I` and all of the frames are another record. The same happens with a Java exception named `Oops`, a Node error named `NotFound`, and Node's `console.error("failed:", new Error("a\nb"))`.

**5. After damage, a log line that a record quotes can be shown as the record itself.**
- Input: send `paid 1` to `paid 6` as `a`, one at a time, and then run `cat logs/a/*.log | logsink send b`. Stop with SIGTERM. In `b`'s first file, zero the 40 bytes from offset 240, which are the end of record 3 and the start of record 4. Start, and run `read b`.
- Right: `-- b: 2 records unreadable (3 to 4)`, since both are damaged (rules 1 and 8).
- Seen: only 3 is named. Record 4 is printed as `b 4 | paid 4`, with `a`'s time, though `b` wrote a longer line at another time.

**6. A first `read --position` of an empty log saves no position.**
- Input: on an empty log, run `read --position p`. Send `one` and `two` as `a`, and run `read --position p --last 1`.
- Right: both records. NOTES.md says that "a first run saves one even if it prints nothing", and that `--last` is then ignored.
- Seen: the first run makes no `p`, so the second prints only `two`. A first run with `--match` saves none either, while one with `--last` does.

### For the owner to decide
README.md or NOTES.md allows each of these. I tried them, and each could hurt a user.
- **Should one huge line cost a source its history?** With `--limit 64K --share a=32K`, `a` had 100 short records, and sent a line of 70,000 bytes that could never fit. All 101 were dropped.
- **Should any reader be able to take 2 GB of the daemon's memory?** One `read` with 15 random `--match` texts of 120,000 bytes took it to 1.9 GB. On a small machine that could end it, and stop every writer.
- **Should a source that's restored from a backup be noticed?** I backed up 5 records, read to 10 with `--position`, restored the folder and sent 7 more. The reader got the last 2, with no notice of the other 5. It's only told if it runs before the source has caught up.
- **Is a silent skip after a crash and damage acceptable?** After SIGKILL, I changed one byte of record 99 of 100. Startup cut off 99 and 100, and a reader that had seen them missed the next two records with no notice.
- **Should a line of over 256 KiB be rejoined?** A JSON object of 300 KB comes out of `--raw` as two lines, and `--match` doesn't find a text that spans the cut. A line of exactly 262,144 bytes is followed by an empty line that its service never wrote.
- **Should a clock that was set back be able to hide a loss?** With record 1 dropped and record 2 dated 09:00, `--since` 09:30 gives no notice, though record 1 could have been saved at 09:45.
- **Are the guesses about a message's end good enough?** After Python's `raise ValueError(text)`, `--match` for the second line of `text` prints that line without its trace. And `ValueError: x`, `GET /a`, `GET /b` and `    at noon` become one record.

## 2027-01-07, second review, of b29a21b
The code is as the first review found it, so its bugs stand. I read all of the code, and ran the built program where that review hadn't. These behaved as the notes say:
- 120 runs with two writers, a quiet source and a follower, while strace made the daemon's calls fail: syncs, writes with a full disk, opens, reads, truncations and removals. Nothing was lost or repeated, and the books were the same after a restart.
- 32 writers on pipes, non-blocking pipes, sockets and terminals, with lines and traces cut around `send`'s timers, through 60 restarts by SIGTERM. Every byte came back once, also to a follower and to a `--position` reader that was signaled again and again.
- 300 logs with records of up to 256 KiB, whose bytes were overwritten, inserted or deleted, before or after a clean stop. No wrong text was shown, and `--last` agreed with a plain `read`. The only whole records that were named as unreadable had junk inserted just before them on their line.
- 20,000 mangled requests on the socket, readers that stalled for 70 s, 990 sources with 64 open files, odd sizes and waits, a closed input, a locked or hard-linked log file, and a `--dir` that's a link.

I didn't try a power cut, or a disk that's really full.

### Bugs, worst first
**1. Startup empties another program's log, if its name is a date and time.**
- Input: run `mkdir -m 700 logs; mkdir logs/backup`. Put `seq 1000` in `logs/backup/20270106030000.log` and in `logs/backup/20270107030000.log`, as a nightly job would name them. Run `serve --dir logs --limit 64K`.
- Right: both files are left alone, or the daemon refuses the folder. It never wrote them: the folder has no `id`, and neither file has a record. It leaves other files and folders alone, and nothing says that `--dir` must be empty.
- Seen: before any client connects, the newer file is cut to 0 bytes, with `cutting off 3893 bytes of an interrupted write`. `status` has a source `backup` with 20270107029999 records received, which takes a share. With three files of 489 KB named like `202701070300.log` and `--limit 1M`, the newest was emptied, and the oldest was deleted when another source wrote.

**2. A source with a small share that borrows space takes minutes where seconds would do, and twice the disk.**
- Input: with `--limit 1G --share noisy=64K`, send 5,300,000 lines of 150 bytes as `noisy`, and then 1,500,000 as `web`. Stop, and start with `--limit 100M`.
- Right: about the times that `--share noisy=512M` gives, below. README.md says that any source may borrow, and a small share is the natural way to rein in a noisy one.
- Seen, on a disk whose sync takes 0.13 ms:

  | | `noisy=512M` | `noisy=64K` |
  |-|-|-|
  | `send noisy` | 8 s | 211 s |
  | `send web`, which is within its own share | 2.6 s | 62 s |
  | The start with a lower limit, while no writer can connect | 0.5 s | 81 s |
  | Files after `send noisy` | 253 | 252,381 |
  | `du` after `send noisy` | 1,011M | 1,980M |

  NOTES.md leaves the file system's overhead out of the limit, but here it's nearly as much as the limit.

**3. If the log's folder is removed or moved while the daemon runs, it comes back open to all, and a second daemon can use it.**
- Input: with umask 022 and `--limit 64K`, send `one` as `a`. Run `mv logs logs.old`, and send `two`. Start a second daemon on `logs`, with the same limit and another socket, and send `seq 5000` to each under a name of its own.
- Right: NOTES.md says that the daemon "creates its folder private to its user. Only one may use a folder." Before the `mv`, `logs` has mode 700 and the second daemon is refused.
- Seen: the daemon makes `logs` again with mode 755 and its files with 644, so any user who can reach the folder can read the log. Its only message is that one file was missing. The second daemon prints `ready`, and the files then hold 123,128 bytes, against a limit of 65,536. After `rm -rf logs` the modes are the same, and a second daemon starts too.

**4. A panic in a Go HTTP handler is parted from its trace.**
- Input: pipe to `send web` a `net/http` server whose handler writes to a nil map, and make one request (Go 1.26). Run `read --match 'nil map'`.
- Right: the message and its frames. Rule 1 keeps a trace in one piece, and NOTES.md sets apart only Go's `runtime:` lines. This is how a Go web service reports every panic in a handler.
- Seen: just `… http: panic serving …: assignment to entry in nil map`. `goroutine 18 [running]:` and the frames are another record, which doesn't say what went wrong.

**5. A Go trace falls to pieces at a frame whose name has a space.**
- Input: declare `type Key struct{ Args [2]any }`, and have a function `lookup` use `Key{[2]any{1, []int{2}}}` as a map's key. Pipe that program to `send`, and run `read --match unhashable`.
- Right: one record with all four frames, by rule 1.
- Seen: five records. The search prints `panic: runtime error: hash of unhashable type []int` and `goroutine 1 [running]:`, with no frame. `type:.hash.[...]interface {}(0x547060)` begins another record, and so does each frame after it, even `main.main()`.

### For the owner to decide
README.md or NOTES.md allows each of these, or could be read to. I tried them, and each could hurt a user.
- **Should one service be able to shrink everyone's share?** With `--limit 1M`, `quiet` held 96 KB. A job that logged as `job@1` to `job@1000` left it 20 of its 2,000 records. It also used up the 1,000 sources, so `send` fails for a new service until someone stops the daemon and deletes folders.
- **Should a busy writer's lines wait without a limit?** I sent `ERROR disk failing`, and then a progress bar that's redrawn with `\r` ten times a second. After 15 s of the bar's 20, the error still wasn't saved. Nor was any line of a service that begins each with a space, as in ` INFO sold 1`. Its 200 lines became one record, dated 21 s after the first.
- **Is 5 s enough after a signal?** I sent SIGHUP to the `send` of a service that next wrote 7 s later. `send` exited with 1, the line was lost, and the closed pipe ended the service. SIGHUP often means "reload", and a service may take over 5 s to shut down.
- **Should a reader be told that a retired source had records it never saw?** I read record 1 with `--position`, sent four more, stopped, and deleted the source's folder. The next `read --position` printed nothing, and exited with 0. The notice for a deleted source only comes if that name writes again.
- **Should Python's notes and fatal errors stay with their traces?** A line from `add_note` is a record of its own. With `faulthandler`, `Fatal Python error: Segmentation fault` is parted from its frames.
