import net
import server/scenarios { main_host, wait }
import ./client
import ./query { Selection }
import ./scenes { counts, numbered, send, start, start_daemon, with_machine }

with scenarios

test "a reader that has stalled delays neither a writer nor a restart" {
  with_machine(() => {
    daemon = start_daemon("--limit 16M")
    flood = numbered("x".repeat(10_000), 60)
    began = Clock.monotonic()
    send("alone", flood)
    time_alone = Clock.monotonic() - began

    main_host().run_function(() => {
      query = Query { sources: Selection {}, start: :log_start, follow: true }
      _stalled = client.connect(net.socket_at("sock"), :read(wire.flatten(query)))
      wait(1s)

      writer = start("send beside")
      writer.type_text(flood)
      writer.close_input()
      expect writer.wait_for_exit(time_alone + 50ms) == 0 and counts("beside").received == 60

      daemon.signal(:term)
      expect daemon.wait_for_exit(500ms) == 0
    })
  })
}
