// When the whole program saves, and what it does if a save fails or is slow.
import io
import server/scenarios { HostProcess, becomes_true, consistently, read_file, wait, write_file }
import /test/onlooker { has_all }
import /test/typist { solving }
import /test/windows { on_one_disk, plays, quits, screen, start_window, types }

test "a change outlasts a kill or a power cut a second later" with scenarios {
  on_one_disk(() => {
    window = start_window("echo 2")
    types(window, "p{solving}{each("", "?", "o", "m ")}")
    if each(false, true) { window.resize(60, 20) }
    wait(900ms)
    if each(false, true) { window.signal(:kill) } else { scenarios.power_loss() }
    expect has_all(types(start_window(""), ""), ["design 1 ", "Finished", "your best 15 "])
  })
}

test "work is saved at Ctrl-C, and when the terminal closes" with scenarios {
  on_one_disk(() => {
    window = start_window("echo 1")
    expect types(window, solving).contains("Finished")

    // The finish came in the pause between two saves.
    expect not (read_file("data/needles/echo-1.json") else "").contains("best")
    match each("Ctrl-C", "hangup", "end of input", "SIGTERM") {
      "Ctrl-C" => window.type_text("\x03")
      "hangup" => window.signal(:hup)
      "end of input" => window.close_input()
      else => window.signal(:term)
    }

    expect window.wait_for_exit(5s) is some(code) and code != 0
    expect types(start_window(""), "").contains("your best 15 ")
  })
}

test "Ctrl-Z saves before it suspends" with scenarios {
  on_one_disk(() => {
    window = start_window("echo 1")
    window.type_text("{solving}\x1a")

    // It leaves the full screen as it suspends.
    while not window.terminal_output().contains("\x1b[?1049l") { wait(10ms) }
    window.signal(:kill)
    expect types(start_window(""), "").contains("your best 15 ")
  })
}

// Saves that fail

test "if the folder's name is taken, play goes on, and q says why work is unsaved" with scenarios {
  on_one_disk(() => {
    write_file("data/needles", "mine")
    window = start_window("echo 1")
    expect has_all(types(window, solving), ["Finished", "not saved"])

    (key, exit_code) = each(("q", 1), ("\x03", 130))
    window.type_text(key)
    expect window.wait_for_exit(5s) == exit_code and read_file("data/needles") == "mine"
    expect window.terminal_output().contains("needles: your work is not saved: \"data/needles\"")
  })
}

test "with no work to save, q is a success even if saving fails" with scenarios {
  on_one_disk(() => {
    write_file("data/needles", "mine")
    plays("echo 1", "mn")
  })
}

test "a later try saves all that failed, with no key or at q" with scenarios {
  on_one_disk(() => {
    write_file("data/needles", "mine")
    window = start_window("echo 1")
    types(window, "{solving}nr")
    expect consistently(2s, () => screen(window).contains("not saved"))

    scenarios.remove_file("data/needles")
    if each(false, true) {
      quits(window)
    } else {
      wait(1s)
      expect not screen(window).contains("not saved")
      window.signal(:kill)
    }

    expect types(start_window(""), "o").contains("best 15 machine 15 matched > echo 2 ")
  })
}

// Slow saves

test "a change that's made during a slow save is saved too" with scenarios {
  on_one_disk(() => {
    window = start_window("echo 1")
    scenarios.set_disk_fault(:slow(200ms))
    types(window, "r")
    types(window, "lb")
    wait(5s)
    window.signal(:kill)
    scenarios.set_disk_fault(:ok)
    expect types(start_window(""), "").contains("1:r═2:b")
  })
}

test "steady play isn't warned of while each change is saved in time" with scenarios {
  on_one_disk(() => {
    window = start_window("echo 1")
    types(window, solving)
    scenarios.set_disk_fault(:slow(100ms))
    for at in 0..60 {
      expect not types(window, if at % 2 == 0 { "h" } else { "l" }).contains("not saved")
    }
  })
}

// What can keep a save waiting. `lock` stands for another window's slow save.
type Holdup = hung_disk | lock

fn during(holdup: Holdup, scene: fn()) {
  match holdup {
    :hung_disk => {
      scenarios.set_disk_fault(:stalled("data/needles"))
      scene()
      scenarios.set_disk_fault(:ok)
    }
    :lock => scenarios.main_host().run_function(() => {
      _lock = io.lock("data/needles/")
      scene()
    })
  }
}

// What a player may do while a save is waiting.
type Move = nothing | keep_sewing | open_another | list | shrink | suspend | quit | ctrl_c | sigterm

fn makes(window: HostProcess, move: Move) {
  match move {
    :nothing => {}
    :keep_sewing => window.type_text("hl")
    :open_another => window.type_text("n")
    :list => window.type_text("o")
    :shrink => window.resize(78, 24)
    :suspend => window.type_text("\x1a")
    :quit => window.type_text("q")
    :ctrl_c => window.type_text("\x03")
    :sigterm => window.signal(:term)
  }
}

test "whatever holds a change up, the screen says so from two seconds until it's saved"
    with scenarios {
  at = each(1ms, 900ms, 1899ms)
  on_one_disk(() => {
    window = start_window("echo 1")
    wait(1s)
    during(each(Holdup.all), () => {
      window.type_text(solving)
      wait(at)
      makes(window, each(Move.all))
      wait(1900ms - at)
      expect not screen(window).contains("not saved")
      wait(200ms)
      expect consistently(500ms, () => screen(window).contains("not saved"))
    })

    expect becomes_true(1s, () => not screen(window).contains("not saved"))
    window.signal(:kill)
    expect types(start_window("echo 1"), "").contains("your best 15 ")
  })
}

test "after a signal or a closed terminal, the last save has 30 seconds" with scenarios {
  on_one_disk(() => {
    window = start_window("echo 1")
    wait(1s)
    during(each(Holdup.all), () => {
      types(window, solving + each("", "q", "\x1a"))
      window.signal(each(:hup, :term))
      wait(each(0s, 6s, 29s))
    })

    expect window.wait_for_exit(1s) is some(code) and code != 0
    expect types(start_window("echo 1"), "").contains("your best 15 ")
  })
}

test "30 seconds after a signal, the game gives up and says so" with scenarios {
  on_one_disk(() => {
    window = start_window("echo 1")
    wait(1s)
    during(each(Holdup.all), () => {
      types(window, solving)
      window.signal(:term)
      expect window.wait_for_exit(29900ms) is none and window.wait_for_exit(200ms) == 143
      expect window.terminal_output().contains("needles: your work is not saved: ")
    })
  })
}
