// The daemon's side of a writer's connection. Each connection has its own Grouper, and only whole
// records go to the store, so two writers' bytes never mix, even under one source's name.
import server/listener { Connection }
import ./grouping { Grouper, Record }
import ./keeper
import ./source { Name }
import ./wire { Input, Receipt }

pub fn serve_writer(edit connection: Connection, name: Name) {
  connection.read_timeout = connection.idle_timeout
  connection.idle_timeout = forever  // A service may have nothing to say for days.

  var grouper = Grouper()
  answer_inputs(edit connection, name, edit grouper) catch reason {
    // The writer has died, so it won't send its last words again. In any other case it will.
    if reason is :closed | :aborted and not listener.is_stopping() {
      _ = save(name, grouper.finish())
    }

    fail reason
  }
}

fn answer_inputs(edit connection: Connection, name: Name, edit grouper: Grouper) {
  loop {
    connection.mark_idle()
    input = wire.receive<Input>(edit connection, wire.max_request_bytes)
    records = match input {
      :bytes(bytes) => grouper.push(bytes)
      :pause => grouper.pause()
      :end => grouper.finish()
    }

    receipt = save(name, records)
    wire.send(edit connection, receipt)
    if input is :end or receipt.problem is not none { return }
  }
}

// It takes one turn at the store for each file's worth, so a flood doesn't keep others waiting.
fn save(name: Name, take records: List<Record>) -> Receipt {
  batch = Frozen.of(records)
  var saved = 0, problem: wire.Problem? = none
  while saved < batch.size and problem is none {
    match keeper.receive(name, batch, from: saved) {
      :received(count) => saved += count
      :failed(why) => problem = why
    }

    // If the shutdown ran out of time, the writer would get no receipt, and would repeat it all.
    if saved < batch.size and listener.is_stopping() { problem = :stopping }
  }

  Receipt { saved_bytes: batch[..saved].sum(record => record.size), problem }
}
