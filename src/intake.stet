// The daemon's side of a writer's connection. Each connection has its own Grouper, and only whole
// records go to the store, so two writers' bytes never mix, even under one source's name.
import server/listener { Connection }
import ./grouping { Grouper, Record }
import ./keeper
import ./source { Name }
import ./wire { Input, Receipt }

pub fn serve_writer(edit connection: Connection, name: Name) {
  connection.read_timeout = connection.idle_timeout
  connection.idle_timeout = forever  // A service may have nothing to say for days.

  var grouper = Grouper()
  answer_inputs(edit connection, name, edit grouper) catch reason {
    // The writer has died, so it won't send its last words again. In any other case it will.
    if reason is :closed | :aborted and not listener.is_stopping() {
      _ = save(name, grouper.finish())
    }

    fail reason
  }
}

fn answer_inputs(edit connection: Connection, name: Name, edit grouper: Grouper) {
  // A receipt only comes from saving.
  claim before wire.send<Receipt>(_, receipt) { last save returned saved and receipt == saved }

  loop {
    connection.mark_idle()
    input = wire.receive<Input>(edit connection, wire.max_request_bytes)
    records = match input {
      :bytes(bytes) => grouper.push(bytes)
      :pause => grouper.pause()
      :end => grouper.finish()
    }

    receipt = save(name, records)
    wire.send(edit connection, receipt)
    if input is :end or receipt.problem is not none { return }
  }
}

// How many records the store has said that it received.
spec fn taken() -> Int {
  keeper.receive.calls.sum(call => if call.result is some(:received(count)) { count } else { 0 })
}

// It takes one turn at the store for each file's worth, so a flood doesn't keep others waiting.
fn save(name: Name, take records: List<Record>) -> Receipt {
  // The store is offered each record until it takes it, and never again.
  claim before keeper.receive(source, batch, from) {
    source == name and batch == old records and from == taken()
  }

  // The receipt is for just the records that it took, which is all of them if there's no problem.
  claim if succeeds {
    taken() <= (old records).size
      and result.saved_bytes == (old records)[..taken()].sum(record => record.size)
  }

  claim if succeeds and result.problem is none { taken() == (old records).size }

  batch = Frozen.of(records)
  var saved = 0, problem: wire.Problem? = none
  while saved < batch.size and problem is none {
    match keeper.receive(name, batch, from: saved) {
      :received(count) => saved += count
      :failed(why) => problem = why
    }

    // If the shutdown ran out of time, the writer would get no receipt, and would repeat it all.
    if saved < batch.size and listener.is_stopping() { problem = :stopping }
  }

  Receipt { saved_bytes: batch[..saved].sum(record => record.size), problem }
}
