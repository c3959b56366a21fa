import fake_net { Network }
import settings
import system { FakeDisk }
import ./fixtures { batch_of, limits }
import ./schedule { Limits }

with fake_net, Fs, Disk, FileInfo, FileControl = FakeDisk.new()

test "a connection that hangs is a fault once the injection's time is up" {
  Network.dials(7000, 0, [:silent])
  peer = settings.parse_peer("127.0.0.1:7000") else panic("it's valid")
  run = Run.new(batch_of("S1"), Limits { ..limits, retries: 0, inject_timeout: 2s })
  var supervisor = Supervisor.new(run, Link.new(peer), "report.csv")
  expect supervisor.supervise() is :ended
  expect 2s <= supervisor.now() < 3s
  expect supervisor.run.records[0].attempts is [:faulted(_)]
}
