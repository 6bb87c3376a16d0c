// The rules that have to hold whatever fails, with several clients at work at once.
import server/scenarios { becomes_true, main_host, power_loss, wait }
import ./lines { Fate, fates, parse_lines }
import ./scenes { bytes_in_log, counts, numbered, read_output, run, send, start, with_machine }

with scenarios

// What a reader was told of one source, among others. No record may be unreadable.
fn account_of(name: Str, output: Str) -> List<Fate> {
  account = fates(parse_lines(output).filter(line => line.name == name), name)
  expect not account.has(:unreadable)
  account
}

fn start_service() {
  main_host().start_service("--socket sock serve --dir logs --limit 12K")
  wait(1s)
}

const padding = "x".repeat(1000)

test "whatever fails, the books balance and confirmed records last" {
  set_time_limit(120s)
  with_machine(() => {
    start_service()
    send("quiet", "hush 1\n")
    send("noisy", numbered(padding, 10))

    (noisy, quiet, follower) = simulate(() => {
      clients = (start("send noisy"), start("send quiet"), start("read --follow"))
      clients.0.type_text(numbered(padding, 6))
      clients.1.type_text("hush 2\n")
      clients.0.close_input()
      clients.1.close_input()
      wait(2s)
      clients
    })

    // A fault may have killed the clients too.
    noisy_is_confirmed = noisy.wait_for_exit(1m) == 0
    quiet_is_confirmed = quiet.wait_for_exit(1m) == 0
    expect run("send quiet --wait 1m", "hush 3\n").exit_code == 0
    power_loss()
    main_host().start()
    expect becomes_true(1m, () => run("status").exit_code == 0)

    log = read_output()
    for name in ["noisy", "quiet"] {
      (books, now) = (counts(name), account_of(name, log))
      expect now.size == books.received and now.count(fate => fate is :dropped) == books.dropped

      // Nothing that a reader saw has changed or vanished, unless it was trimmed.
      for at, fate in account_of(name, follower.stdout()) {
        expect at < now.size and (now[at] is :dropped or now[at] == fate)
      }
    }

    if noisy_is_confirmed {
      expect counts("noisy").received >= 16
      expect account_of("noisy", log).last() == Fate.shown("{padding} 6")
    }

    var hushes = account_of("quiet", log)
    hushes.dedup()
    if quiet_is_confirmed or hushes.size != 2 {
      // A writer that's killed partway through a line leaves the start of it.
      :shown(middle) = hushes[1] else panic("a quiet source drops nothing")
      expect if quiet_is_confirmed { middle == "hush 2" } else { "hush 2".starts_with(middle) }
      hushes.remove(1)
    }

    expect hushes == [:shown("hush 1"), :shown("hush 3")]
    expect bytes_in_log() <= 12 << 10
  })
}
