// These tests run the real main on a fake terminal. Time is simulated, so waiting takes no time.
import sockets { FakeSignals }
import system { FakeDisk, FakeEnv, FakeLog, FakeStdin, FakeStdout }
import unix { FakeTerminal }

import ./samples

fn disk_with_recipes() -> FakeDisk {
  var disk = FakeDisk.new()
  disk.files["recipes.txt"] = copy samples.recipes.bytes
  disk
}

with Env = FakeEnv { vars: Map(), arguments: ["recipes.txt"] },
  Fs, Disk = disk_with_recipes(),
  Log = FakeLog.new(),
  Signals = FakeSignals.new(),
  Stdin = FakeStdin { input: [], stays_open: true },
  Stdout, Console = FakeStdout.new(),
  Terminal = FakeTerminal.new()

test "q quits, and the terminal is put back" {
  // If the q were lost, the program would rightly keep running.
  run_as_written()
  Stdin.after(2s, "q")
  expect main() == 0 and Terminal.mode is :normal
  expect Stdout.out.contains("Chicken Caesar")
}

test "Ctrl-C isn't a success" {
  run_as_written()
  Stdin.after(1s, "\x03")
  expect main() == 130
}

test "the terminal is put back after SIGTERM" {
  run_as_written()  // If the signal were lost, the program would rightly keep running.
  Signals.after(1s, :term)
  _ = main()
  expect Terminal.mode is :normal and Signals.exit_signal == :term
}

test "it says so if there's no terminal" {
  Terminal.attached = false
  expect main() == 1 and Log.lines.any(line => line.contains("can't use the terminal"))
}

test "recipes that can't be used are reported, and the editor doesn't start" {
  (text, message) = each(
    ("[Soup]\n1 g @stok", "label: recipes.txt, line 2: there's no recipe for stok"),
    ("", "label: recipes.txt has no recipes"),
  )
  io.save("recipes.txt", text)
  expect main() == 1 and Log.lines == [message]
}
