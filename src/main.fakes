// A test that says `with main` can call the real main, on a fake terminal and an empty disk. Time
// is simulated, so waiting takes no time.
import sockets { FakeSignals }
import system { FakeDisk, FakeLog, FakeStdin, FakeStdout }
import unix { FakeTerminal }
import ./shelf { env_with_state }

with Env = env_with_state(),
  Fs, Disk, FileInfo, FileControl = FakeDisk.new(),
  Log = FakeLog.new(),
  Signals = FakeSignals.new(),
  Stdin = FakeStdin { input: [], stays_open: true },
  Stdout, Console = FakeStdout.new(),
  Terminal = FakeTerminal.new()
