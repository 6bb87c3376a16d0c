#!/usr/bin/env python3
"""Times searches and --raw on a full 1G log of four sources. Run it in an empty folder, with $PROGRAM set."""
import os, re, shutil, subprocess, time

LOGSINK = [os.environ["PROGRAM"], "--socket", "sock"]
WORDS = [f"--match={word}" for word in "error timeout refused panic fatal denied killed sku-4411".split()]


def seconds(*options):
    times = []
    for _ in range(3):
        began = time.monotonic()
        subprocess.run(LOGSINK + ["read", *options], stdout=subprocess.DEVNULL, check=True)
        times.append(time.monotonic() - began)
    return min(times)


def serve():
    daemon = subprocess.Popen(LOGSINK + "serve --dir logs --limit 1G".split(), stdout=subprocess.PIPE, stderr=subprocess.DEVNULL)
    assert daemon.stdout.readline() == b"ready\n"
    return daemon


def check(line):
    count = (280 << 20) // (len(line) + 48)
    daemon = serve()
    try:
        for name in "abcd":
            subprocess.run(LOGSINK + ["send", name], input=(line + b"\n") * count, check=True)

        # A new daemon's peak memory is the readers' alone.
        daemon.terminate()
        daemon.wait()
        daemon = serve()
        plain, most = seconds(), f"--last={count * 8 // 10}"
        print(f"lines of {len(line)} bytes: a plain read takes {plain:.2f}s", flush=True)
        for options, limit in [
            (["--raw"], 1.2 * plain),  # as quick, but for noise
            (["--last=10"], 0.2),
            (["--since=0s"], 2 * plain),
            (["--last=10", "--ignore-case", *WORDS], 2 * plain),
            ([most], 2 * plain),
            ([most, "--since=1h", "--until=0s", "--ignore-case", "--match=SOMEBODY", *WORDS], 2 * plain),
        ]:
            took = seconds(*options)
            print(f"  {took:.2f}s for {' '.join(options[:5])}", flush=True)
            assert took <= limit
        assert int(re.search(r"VmHWM:\s*(\d+) kB", open(f"/proc/{daemon.pid}/status").read())[1]) < 32 << 10
    finally:
        daemon.kill()
        daemon.wait()
        shutil.rmtree("logs")


request = b"GET /shop/item/1234567 200 took 12 ms for a customer"
check(request + b" Somebody")
check(request * 80 + b" Somebody")
