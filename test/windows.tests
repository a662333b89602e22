// Helpers that run copies of the whole program, one after another or at once, on one simulated
// disk.
import io
import extra/tui
import server/scenarios { HostProcess, becomes_true, start_command, wait }
import /src/main

pub fn on_one_disk(scene: fn()) {
  scenarios.run(main.main, autostart: false, settings: ["XDG_DATA_HOME=data"], scene: () => scene())
}

pub fn screen(window: HostProcess) -> Text {
  var pane = tui.Pane.new(80, 24, 0)
  _ = pane.push(window.terminal_output().bytes)
  pane.frame(0).text()
}

pub fn start_window(arguments: Str) -> HostProcess {
  window = start_command(arguments, has_terminal: true)
  expect becomes_true(1s, () => screen(window).contains("q quit"))
  window
}

// Returns the screen a moment after these keys, with single spaces.
pub fn types(window: HostProcess, keys: Str) -> ignorable Text {
  window.type_text(keys)
  wait(100ms)
  screen(window).words().list().join(" ")
}

pub fn quits(window: HostProcess, keys: Str = "") {
  window.type_text("{keys}q")
  expect window.wait_for_exit(5s) == 0
}

pub fn plays(arguments: Str, keys: Str) { quits(start_window(arguments), keys) }

pub fn on_the_disk(change: fn() fails io.Error) {
  scenarios.main_host().run_function(() => change())
}

pub fn saved_names() -> List<Text> {
  scenarios.main_host().run_function(() => io.list_names("data/needles"))
}
