import fake_net { ConnectOutcome, Network }
import net
import settings
import system { FakeDisk }
import ./fixtures { batch_of, limits }
import ./schedule { Limits }

with fake_net, Fs, Disk, FileInfo, FileControl = FakeDisk.new()

fn supervisor_with(outage_timeout: Duration) -> Supervisor {
  peer = settings.parse_peer("127.0.0.1:7000") else panic("it's valid")
  run = Run.new(batch_of("S1"), Limits { ..limits, retries: 0, inject_timeout: 2s, outage_timeout })
  Supervisor.new(run, Link.new(peer), "report.csv", none)
}

test "a connection that hangs is an outage, which uses no attempt and ends on time" {
  Network.dials(7000, 0, [:silent])
  outage_timeout = each(2s, 25s)
  var supervisor = supervisor_with(outage_timeout)
  expect supervisor.supervise() is :unreachable
  expect outage_timeout <= supervisor.now() < outage_timeout + 100ms
  expect supervisor.run.records[0].attempts.is_empty()
}

test "the first connection gets a fair try and needs no pause, even after an outage" {
  _listener = net.listen("127.0.0.1", 7000)
  (refusals, outage_timeout) = each((0, 1us), (3, 1m))
  Network.dials(
    7000,
    0,
    List.filled(refusals, ConnectOutcome.refused(:not_listening)) + [:delay(200)],
  )
  var supervisor = supervisor_with(outage_timeout)
  expect supervisor.supervise() is :ended and supervisor.run.records[0].attempts.size == 1
  expect (supervisor.now() - 1s * refusals).round_down(100ms) == 2200ms
}
