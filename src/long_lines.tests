// A line or a trace that's too long for one record is cut, and gains no empty line.
import server/scenarios { wait }
import ./grouping { Grouper, Piece, Record, group, texts }
import ./scenes { counts, read_raw, send, start, start_daemon, stop, with_machine }

test "a long trace is cut between lines, and only a line that's too long is cut within" {
  expect group("ab\n c\n d\n", 8) == ["ab\n c\n", " d\n"]
  expect group("a\n0123456789\n", 8) == ["a\n", "01234567", "89\n"]
  expect group("a\n01234567\n\n b\n", 8) == ["a\n", "01234567\n", "\n b\n"]
}

// What happens to a writer between one byte and the next. After a lost connection, it sends a new
// Grouper all that wasn't returned in a record.
type Hitch = pause | reconnect
type Length = Int where 0 <= it <= 25
type Width = Int where 1 <= it <= 12

test "a reader is shown each line in full pieces, and no other line" (
  lines: List<(Piece, Length)>,
  hitches: List<(u8, Hitch)>,
  max_bytes: Width,
) {
  var stream = "", expected = ""
  for (start, length) in lines {
    text = "{start.text.trim_suffix("\n")}{"x".repeat(length)}"
    stream.add("{text}\n")
    expected.add("{text.bytes.chunks(max_bytes).map(piece => piece.utf8_lossy()).join("\n")}\n")
  }

  var grouper = Grouper(max_bytes), records = List<Record>(), sent = 0
  for (bytes, hitch) in hitches {
    input = stream.bytes[sent..].first_items(bytes)
    records += grouper.push(input)
    sent += input.size
    match hitch {
      :pause => records += grouper.pause()
      :reconnect => (grouper, sent) = (Grouper(max_bytes), records.sum(record => record.size))
    }
  }

  records += grouper.push(stream.bytes[sent..]) + grouper.finish()
  expect texts(records).map(text => "{text.trim_suffix("\n")}\n").join("") == expected
}

test "a line of exactly 256 KiB comes back alone" with scenarios {
  (between, received) = each(("", 2), ("\n", 3))
  with_machine(() => {
    _ = start_daemon()
    input = "{"x".repeat(262_144)}\n{between}next\n"
    send("a", input)
    expect counts("a").received == received and read_raw() == input.bytes
  })
}

test "a longer line comes in pieces, and none is empty" with scenarios {
  with_machine(() => {
    _ = start_daemon()
    piece = "x".repeat(262_144)
    send("a", "{piece}{piece}\nnext\n")
    expect read_raw() == "{piece}\n{piece}\nnext\n".bytes
  })
}

test "a line of 256 KiB comes back alone, though the daemon restarts before its newline"
    with scenarios {
  with_machine(() => {
    daemon = start_daemon()
    (writer, line) = (start("send a"), "x".repeat(262_144))
    writer.type_text(line)
    wait(1s)
    stop(daemon)
    _ = start_daemon()
    writer.type_text("\nnext\n")
    writer.close_input()
    expect writer.wait_for_exit(5s) == 0 and read_raw() == "{line}\nnext\n".bytes
  })
}
