// A real program on a pseudo-terminal of 80 by 24, for the scripts to type into and read.
import exec
import tasks
import extra/tui { Frame, Pane }

pub type Pty {
  pub readonly child: exec.Child,
  // A terminal emulator, which has been given all the output that's been read.
  screen: Pane,
  // How long `wait_for` waits.
  patience: Duration,
}

// Starts `command` on the kind of terminal that `term` names. Games save under `data_home`. Unless
// it `inherits` this script's variables, it only gets a few, such as PATH.
pub fn Pty.start(
  command: Command,
  term: Setting,
  data_home: Str,
  patience: Duration,
  inherits: Bool = false,
) -> Pty {
  options = exec.Start {
    input: :terminal,
    output: :terminal,
    rows: 24,
    columns: 80,
    input_permit: exec.any_input(),
    inherits,
    settings: [exec.EnvVar { name: "TERM", value: term }, exec.any_env("XDG_DATA_HOME", data_home)],
  }

  :started(child) = exec.start(command, options) else panic("it didn't start")
  Pty { child, screen: Pane.new(80, 24, 0), patience }
}

pub fn Pty.types(self, keys: Str) {
  terminal = Exec.stream(@child, :input) else panic("it has no terminal")
  terminal.add(keys.bytes)
}

pub fn Pty.frame(self) -> Frame { @screen.frame(0) }

pub fn Pty.text(self) -> Text { @frame().text() }

// Reads until the screen's text passes `test`. Returns false if the time or the output ends first.
pub fn Pty.wait_until(edit self, time: Duration, test: fn(Str) -> Bool) -> Bool {
  tasks.limit_waits(time, () => {
    terminal = Exec.stream(@child, :input) else panic("it has no terminal")
    while not test(@text()) {
      output = terminal.next() catch _ { none }
      _ = @screen.push(output else return false)
    }

    true
  })
}

pub fn Pty.wait_for(edit self, text: Str) {
  if not @wait_until(@patience, shown => shown.contains(text)) {
    panic("it didn't show {text}, but {@text()}")
  }
}

// Keeps reading, since a program can't go on while its terminal's buffer is full.
pub fn Pty.wait(edit self, time: Duration) { _ = @wait_until(time, _ => false) }
