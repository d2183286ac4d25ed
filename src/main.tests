// Starting and quitting. These tests run the real main on a fake terminal.
import system { FakeEnv }

with main

test "q quits, and the terminal is put back" {
  // If the q were lost, the program would rightly keep running.
  run_as_written()
  Stdin.after(1s, "\r")
  Stdin.after(2s, "q")
  expect main() == 0 and Terminal.mode is :normal
  expect Stdout.out.contains("LAST CLAM OPEN")
}

test "Ctrl-C isn't a success" {
  run_as_written()
  Stdin.after(1s, "\x03")
  expect main() == 130
}

test "the terminal is put back after SIGTERM" {
  run_as_written()  // If the signal were lost, the program would rightly keep running.
  Signals.after(1s, :term)
  _ = main()
  expect Terminal.mode is :normal and Signals.exit_signal == :term
}

test "it says so if there's no terminal" {
  Terminal.attached = false
  expect main() == 1 and Log.lines.any(line => line.contains("can't use the terminal"))
}

test "--seed chooses the river" {
  run_as_written()
  Stdin.after(1s, "\r\r ")
  Stdin.after(60s, "\r\r")
  Stdin.after(61s, "q")
  with Env = FakeEnv { vars: Map(), arguments: ["--seed", "4242"] } {
    expect main() == 0 and Stdout.out.contains("4242")
  }
}

test "a seed that isn't a 64-bit number is refused, with nothing on standard output" {
  (seed, complaint) = each(
    ("abc", "--seed has to be an integer"),
    ("-1", "--seed is out of range"),
    ("18446744073709551616", "--seed is out of range"),
  )

  with Env = FakeEnv { vars: Map(), arguments: ["--seed", seed] } { expect main() == 2 }
  expect Log.lines.any(line => line.contains(complaint)) and Stdout.out.is_empty()
}

test "the first hint is the same with or without color" {
  has_color = each(true, false)
  vars: Map<Text, Text> =
    Map.of_pairs([("TERM", "xterm-256color"), ("NO_COLOR", if has_color { "" } else { "1" })])
  with Env = FakeEnv { vars } {
    run_as_written()
    Stdin.after(1s, "\r")
    Stdin.after(2s, "q")
    expect main() == 0
  }

  expect Stdout.out.contains("48;5;") == has_color
  expect Stdout.out.contains("The water in your own lane is coming to you. Watch who shuts in it.")
}
