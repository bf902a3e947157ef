// The machine that the command's tests run on, which they get by `with main`.
import system { FakeDisk, FakeEnv, FakeLog, FakeStdout }

with Env = FakeEnv.new(), Log = FakeLog.new(), Stdout, Console = FakeStdout.new()
with Fs, Disk, FileInfo, FileControl = FakeDisk.new()
