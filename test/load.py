#!/usr/bin/env python3
"""Floods the built program while it's restarted, and tries the largest inputs that it allows."""
import collections, contextlib, fcntl, glob, os, re, resource, shutil, signal, socket, subprocess, sys, termios, threading, time

LOGSINK = [os.environ["PROGRAM"], "--socket", "sock"]
MAX_RECORD = 256 << 10
processes = []


def start(*arguments, **options):
    processes.append(subprocess.Popen(LOGSINK + list(arguments), stderr=subprocess.DEVNULL, **options))
    return processes[-1]


def run(*arguments, input=b""):
    return subprocess.run(LOGSINK + list(arguments), input=input, stdout=subprocess.PIPE, check=True).stdout


def start_daemon(folder, limit, *flags, **options):
    daemon = start("serve", "--dir", folder, "--limit", str(limit), *flags, stdout=subprocess.PIPE, **options)
    assert daemon.stdout.readline() == b"ready\n"
    return daemon


def stop(daemon):
    daemon.terminate()
    assert daemon.wait() == 0


def status():
    """Returns (received, kept, dropped) for each source."""
    rows = [line.split() for line in run("status").decode().splitlines()[1:]]
    return {row[0]: tuple(map(int, row[1:4])) for row in rows}


def accounts(output):
    """Returns each source's records in order, with None for one that was reported as dropped."""
    sources = collections.defaultdict(list)
    for line in output.split(b"\n")[:-1]:
        if line.startswith(b"-- "):
            name, count, first, last = re.fullmatch(r"-- (\S+): (\d+) records? dropped \((\d+) to (\d+)\)", line.decode()).groups()
            records = sources[name]
            assert int(first) == len(records) + 1, line
            records += [None] * int(count)
            assert int(last) == len(records), line
            continue

        _, name, number, marker, text = line.split(b" ", 4)
        records = sources[name.decode()]
        records.append(text if marker == b"|" else records.pop() + b"\n" + text)
        assert int(number) == len(records), line
    return sources


def record(writer, n):
    return b"%d %d failed\n\tat sell(%d)\n\tat main(%d)" % (writer, n, writer, n)


def flood(source, writer, count, until):
    """Starts a thread that writes until it has sent `count` records and the event is set."""
    sender, sent = start("send", source, stdin=subprocess.PIPE), [0]

    # A pipe takes a write this small in one piece, so a slow machine can't pause within a trace.
    def write():
        while sent[0] < count or not until.wait(0.002):
            os.write(sender.stdin.fileno(), b"".join(record(writer, sent[0] + n) + b"\n" for n in range(50)))
            sent[0] += 50
        sender.stdin.close()

    thread = threading.Thread(target=write, daemon=True)
    thread.start()

    def finish():
        thread.join()
        assert sender.wait() == 0
        return sent[0]

    return finish


def floods_with_restarts_and_a_stalled_reader():
    limit = 8 << 20
    daemon = start_daemon("floods", limit)
    run("send", "quiet", input=b"hush\n" * 1000)
    stalled = start("read", "--follow", stdout=subprocess.PIPE)
    follower = start("read", "--follow", "--position", "place", stdout=open("followed", "wb"))

    done = threading.Event()
    writers = [flood(f"noisy{n}", n, 50_000, done) for n in range(4)]
    for _ in range(3):
        time.sleep(0.3)
        daemon.send_signal(signal.SIGSTOP)
        os.waitid(os.P_PID, daemon.pid, os.WSTOPPED)
        assert sum(map(os.path.getsize, glob.glob("floods/*/*.log"))) <= limit
        daemon.send_signal(signal.SIGCONT)
        stop(daemon)
        daemon = start_daemon("floods", limit)
    done.set()
    sent = [finish() for finish in writers]

    stalled.kill()
    follower.terminate()
    follower.wait()
    followed = accounts(open("followed", "rb").read() + run("read", "--position", "place"))
    labeled = run("read")
    kept, counts = accounts(labeled), status()

    # --raw parts the same lines, in the same order, into texts and notices.
    raw = subprocess.run(LOGSINK + ["read", "--raw"], capture_output=True, check=True)
    lines = labeled.splitlines(keepends=True)
    assert raw.stdout == b"".join(line.split(b" ", 4)[4] for line in lines if not line.startswith(b"-- "))
    assert raw.stderr == b"".join(line for line in lines if line.startswith(b"-- "))

    assert followed["quiet"] == kept["quiet"] == [b"hush"] * 1000
    for writer, count in enumerate(sent):
        name = f"noisy{writer}"
        dropped = kept[name].count(None)
        assert dropped > 0 and counts[name] == (count, count - dropped, dropped)
        for records in followed[name], kept[name]:
            assert len(records) == count
            assert all(text in (None, record(writer, n)) for n, text in enumerate(records))
    stop(daemon)


def stalled_readers_leave_room_for_writers():
    daemon = start_daemon("crowd", 1 << 30, preexec_fn=lambda: resource.setrlimit(resource.RLIMIT_NOFILE, (128, 128)))
    run("send", "api", input=b"x\n" * 30_000)

    # They're stuck in a page, stuck with more to follow, and waiting for a source that's silent.
    for arguments in [], ["--follow"], ["--follow", "silent"]:
        crowd = [start("read", *arguments, stdout=subprocess.PIPE) for _ in range(70)]
        time.sleep(1)
        run("send", "api", "--wait", "10s", input=b"x\n")
        count = status()["api"][0]
        for reader in crowd:
            reader.kill()
            reader.wait()

        # Their places are free again.
        follower = start("read", "--follow", stdout=subprocess.PIPE)
        assert all(follower.stdout.readline() for _ in range(count))
        follower.kill()
    stop(daemon)


def peak_memory(process):
    return int(re.search(r"VmHWM:\s*(\d+) kB", open(f"/proc/{process.pid}/status").read())[1]) << 10


def expect_cheap_readers(folder, sources, text, readers):
    daemon = start_daemon(folder, 1 << 30)
    for n in range(sources):
        run("send", f"{n:064}", input=text)
    stalled = [start("read", stdout=subprocess.PIPE) for _ in range(readers)]
    assert all(reader.stdout.readline() for reader in stalled)
    assert peak_memory(daemon) < 400 << 20, f"{folder}: {peak_memory(daemon) >> 20} MiB"
    for reader in stalled:
        reader.kill()
    stop(daemon)


def readers_take_little_memory():
    expect_cheap_readers("wide", 1000, (b"x" * 60 + b"\n") * 700, readers=20)
    expect_cheap_readers("long", 1, b"x\n" * 500_000, readers=20)
    expect_cheap_readers("traces", 100, (b"error\n" + b" f\n" * 100) * 300, readers=20)
    expect_cheap_readers("tall", 40, b"panic: x\n" + b"\n" * 260_000, readers=1)


def crashes_lose_nothing():
    daemon = start_daemon("crashes", 1 << 30)
    done = threading.Event()
    writers = [flood("shared", n, 30_000, done) for n in range(3)]
    for _ in range(4):
        time.sleep(0.15)
        daemon.kill()
        daemon.wait()
        daemon = start_daemon("crashes", 1 << 30)
    done.set()
    sent = [finish() for finish in writers]

    # A crash may repeat records, so only the first copy of each counts.
    records = list(dict.fromkeys(accounts(run("read"))["shared"]))
    assert len(records) == sum(sent)
    for writer, count in enumerate(sent):
        own = [text for text in records if text.startswith(b"%d " % writer)]
        assert own == [record(writer, n) for n in range(count)]
    stop(daemon)


def a_crash_keeps_all_of_a_large_file():
    daemon = start_daemon("large", 1 << 30)
    run("send", "a", input=b"".join(b"line %d\n" % n for n in range(1, 50_001)))
    daemon.kill()
    daemon.wait()
    daemon = start_daemon("large", 1 << 30)
    assert run("status").splitlines()[1].split()[:5] == [b"a", b"50000", b"50000", b"0", b"2817789"]
    stop(daemon)


def largest_inputs():
    daemon = start_daemon("largest", 1 << 30)
    line = bytes(range(33, 256)) * 100_000
    run("send", "line", input=line)
    records = accounts(run("read", "line"))["line"]
    assert b"".join(records) == line and len(records[0]) == MAX_RECORD
    assert run("read", "line", "--raw") == b"".join(text + b"\n" for text in records)

    full = (b"x" * MAX_RECORD + b"\n") * 40 + (b"x" * MAX_RECORD + b"\n\n") * 40
    run("send", "line", input=full)
    assert run("read", "line", "--raw", "--last", "120") == full

    run("send", "n" * 64, input=b" \n" * MAX_RECORD)
    assert run("read", "n" * 64).count(b"\n") == MAX_RECORD
    assert run("read", "n" * 64, "--raw") == b" \n" * MAX_RECORD
    run("send", "blank", input=b"\n" * 1_000_000)
    assert status()["blank"] == (1_000_000, 1_000_000, 0)
    assert run("read", "blank", "--raw") == b"\n" * 1_000_000

    for garbage in b"GET / HTTP/1.1\r\n\r\n", b"999999999999\n", b"3\nabc", os.urandom(1000):
        with socket.socket(socket.AF_UNIX) as peer, contextlib.suppress(ConnectionError):
            peer.connect("sock")
            peer.sendall(garbage)
            assert peer.recv(1) == b""

    for n in range(997):
        run("send", f"source{n}", input=b"hello\n")
    assert subprocess.run(LOGSINK + ["send", "extra"], input=b"hello\n", stderr=subprocess.DEVNULL).returncode == 1

    # A stop saves every source's count in time, though their records are then emptied.
    received, began = {name: counts[0] for name, counts in status().items()}, time.monotonic()
    stop(daemon)
    assert time.monotonic() - began < 10
    shutil.copytree("largest", "emptied")
    for path in glob.glob("emptied/*/*.log"):
        os.truncate(path, 0)
    daemon = start_daemon("emptied", 1 << 30)
    assert status() == {name: (count, 0, count) for name, count in received.items()}
    stop(daemon)

    daemon = start_daemon("largest", 1 << 30)
    assert len(status()) == 1000 and run("read", "--position", "all").count(b"| hello\n") == 997
    assert run("read", "--position", "all") == b""
    stop(daemon)


def seconds(work):
    began = time.monotonic()
    work()
    return time.monotonic() - began


def borrow_and_give_back(share, later_share):
    """Returns how long a source takes to fill the log, and then a neighbor to take some back."""
    line = b"x" * 149 + b"\n"
    daemon = start_daemon("borrowed", "256M", f"--share=noisy={share}")
    noisy = seconds(lambda: run("send", "noisy", input=line * 1_325_000))
    used = int(subprocess.check_output(["du", "-sm", "borrowed"]).split()[0])
    assert used <= 282, f"{used}M with a share of {share}"
    web = seconds(lambda: run("send", "web", input=line * 375_000))
    assert status()["web"] == (375_000, 375_000, 0)
    stop(daemon)

    began = time.monotonic()
    daemon = start_daemon("borrowed", "25M", f"--share=noisy={later_share}")
    assert time.monotonic() - began < 2
    assert sum(map(os.path.getsize, glob.glob("borrowed/*/*.log"))) <= 25 << 20
    counts = status()
    assert counts["noisy"][0] == 1_325_000
    assert all(received == kept + dropped for received, kept, dropped in counts.values())
    stop(daemon)
    shutil.rmtree("borrowed")
    return noisy, web


def a_small_share_borrows_as_cheaply_as_a_large_one():
    # Each time is the better of two, since the machine may be busy.
    rounds = [borrow_and_give_back("128M", "12M") + borrow_and_give_back("64K", "64K") for _ in range(2)]
    usual_noisy, usual_web, noisy, web = map(min, zip(*rounds))
    assert noisy <= 3 * usual_noisy and web <= 3 * usual_web, rounds


def cpu_seconds(process):
    return sum(map(int, open(f"/proc/{process.pid}/stat").read().split()[13:15])) / os.sysconf("SC_CLK_TCK")


def long_searches_hold_up_nothing():
    daemon = start_daemon("searches", 1 << 30)
    run("send", "api", input=b"x\n" * 2_000_000)

    # Together they have several seconds' work, and one has about as many texts as a command can.
    texts = [f"--match={os.urandom(16).hex()}" for _ in range(30_000)]
    searches = [["--match", "y"], ["--last", "1", "--match", "y"], ["--since", "0s"]] * 20 + [texts]
    searchers = [start("read", *options) for options in searches]
    time.sleep(0.5)
    began = time.monotonic()
    run("send", "web", input=b"hello\n")
    assert time.monotonic() - began < 2
    assert sum(searcher.poll() is None for searcher in searchers) > len(searches) / 2

    # The daemon does no more for readers that have left.
    for searcher in searchers:
        searcher.kill()
        searcher.wait()
    time.sleep(1)
    spent = cpu_seconds(daemon)
    time.sleep(0.5)
    assert cpu_seconds(daemon) - spent < 0.1

    searchers = [start("read", *options) for options in searches]
    time.sleep(0.5)
    began = time.monotonic()
    stop(daemon)
    assert time.monotonic() - began < 2
    assert sum(searcher.wait() == 1 for searcher in searchers) > len(searches) / 2


def wait_until_full(pipe):
    deadline = time.monotonic() + 30
    while True:
        assert time.monotonic() < deadline
        held = int.from_bytes(fcntl.ioctl(pipe, termios.FIONREAD, bytes(4)), sys.byteorder)
        if held > fcntl.fcntl(pipe, fcntl.F_GETPIPE_SZ) * 0.9:
            return
        time.sleep(0.01)


def a_restart_partway_through_a_search_changes_nothing():
    daemon = start_daemon("partway", 1 << 30)
    lines = lambda count: b"bad\nok\n" * count
    run("send", "a", input=lines(100_000))
    run("send", "b", input=lines(3))
    since = run("read", "b")[:27].decode()
    run("send", "a", input=lines(60_000))

    searches = [["--last", "50000"], ["--since", since]]
    readers = [start("read", "--match", "bad", *options, *more, stdout=subprocess.PIPE) for options in searches for more in ([], ["--follow"])]

    # Each has more to come than a socket holds. It has to be stuck for all of the restart, since one
    # that doesn't follow doesn't wait for the daemon.
    for reader in readers:
        wait_until_full(reader.stdout)
    stop(daemon)
    daemon = start_daemon("partway", 1 << 30)
    run("send", "a", input=lines(55_000))

    for reader, (start_at, end) in zip(readers, [(220_001, 320_000), (220_001, 430_000), (200_001, 320_000), (200_001, 430_000)]):
        expected = [(b"b", n) for n in (1, 3, 5)] + [(b"a", n) for n in range(start_at, end, 2)]
        printed = [reader.stdout.readline() for _ in expected]
        assert [(line.split()[1], int(line.split()[2])) for line in printed] == expected
        if "--follow" in reader.args:
            reader.terminate()
        else:
            assert reader.wait() == 0
        assert reader.stdout.read() == b""
    stop(daemon)


try:
    for case in (
        floods_with_restarts_and_a_stalled_reader,
        stalled_readers_leave_room_for_writers,
        readers_take_little_memory,
        long_searches_hold_up_nothing,
        a_restart_partway_through_a_search_changes_nothing,
        crashes_lose_nothing,
        a_crash_keeps_all_of_a_large_file,
        largest_inputs,
        a_small_share_borrows_as_cheaply_as_a_large_one,
    ):
        began = time.monotonic()
        case()
        print(f"{case.__name__}: {time.monotonic() - began:.1f}s", flush=True)
finally:
    for process in processes:
        process.kill()
        process.wait()
