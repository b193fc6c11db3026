// A test that says `with view` gets an empty disk for the view's saves.
import system { FakeDisk }
import ./shelf { HeldLocks, Locks, env_with_state }

with Env = env_with_state(),
  Fs, Disk, FileInfo, FileControl = FakeDisk.new(),
  Locks = HeldLocks.new()
