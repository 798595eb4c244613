import server/private_rows { Private }
import ./sketches { sketch }
import ./soundness
import ./workflow { Workflow }

test "an announcement gives each client one job, however many changes that takes" {
  var state = State(), tx = saved_state.fake_tx("", Moment.epoch()), change_count = 0
  clients = List.filled_by(1_001, i => "client{i}")
  workflow = Workflow.new(1, soundness.accept(sketch("done.")))
  for client in clients { state.workflows.put(client, Private(client, workflow)) }

  for _ in 0..2 {
    announce(edit tx)
    while Announcements {}.first_for(tx, "vendor") is some(job) {
      Announcements {}.cancel(edit tx, job)
      announce_next(edit state, edit tx, job.value, ())
      change_count += 1
    }
  }

  expect clients.all(client => Upgrades {}.count_for(tx, client) == 1) and change_count == 8
}
