// What the whole program does with saved files that are damaged, or can't be read.
import file_details
import io
import server/scenarios { becomes_true, read_file, wait, write_file }
import /src/saves { first_file }
import ./onlooker { has_all }
import ./typist { solving }
import ./windows { on_one_disk, on_the_disk, plays, quits, screen, start_window, types }

test "damaged work is set aside once, and play and saving go on" with scenarios {
  on_one_disk(() => {
    plays("echo 1", solving)
    for name in ["echo-1.json", "last.json"] { write_file("data/needles/{name}", "moth") }

    damaged = start_window(each("echo 1", ""))
    shown = types(damaged, "")
    expect shown.contains("saved work was set aside") and not shown.contains("═")
    expect not shown.contains("your best")
    quits(damaged, "r")

    again = types(start_window(""), "")
    expect again.contains("══1:r══") and not again.contains("set aside")
    expect read_file("data/needles/echo-1.json.damaged-1") == "moth"
  })
}

test "the player is told of damage that a save meets, even the last one" with scenarios {
  on_one_disk(() => {
    window = start_window("echo 1")
    write_file("data/needles/echo-1.json", "moth")
    types(window, "r")
    expect becomes_true(1s, () => screen(window).contains("saved work was set aside"))

    wait(1s)
    write_file("data/needles/last.json", "moth")
    quits(window)
    expect window.terminal_output().contains("needles: damaged saved work was set aside")
  })
}

test "work that may not be read is named and left alone, and comes back" with scenarios {
  on_one_disk(() => {
    plays("echo 1", solving)
    saved = read_file("data/needles/echo-1.json")
    on_the_disk(() => file_details.chmod(first_file, 0o200))

    window = start_window("echo 1")
    expect types(window, "").contains("Work on echo 1 couldn't be read.")
    types(window, "r")
    expect becomes_true(1s, () => screen(window).contains("not saved"))
    window.type_text("nrq")
    expect window.wait_for_exit(5s) == 1 and not window.terminal_output().contains("amaged")
    expect read_file("data/needles/echo-1.json") == saved

    on_the_disk(() => file_details.chmod(first_file, 0o600))
    again = start_window("echo 1")
    expect has_all(types(again, ""), ["Finished", "your best 15 "])
    expect types(again, "n").contains("══1:r══")
  })
}

fn move_and_link(file: Path) {
  on_the_disk(() => {
    io.rename(file, "data/elsewhere")
    file_details.make_symlink("../elsewhere", file)
  })
}

test "a link to good work is left alone" with scenarios {
  on_one_disk(() => {
    plays("echo 1", solving)
    saved = read_file("data/needles/echo-1.json")
    move_and_link(first_file)

    window = start_window("echo 1")
    expect types(window, "").contains("Work on echo 1 couldn't be read.")
    quits(window)
    expect not window.terminal_output().contains("amaged")
    expect read_file("data/elsewhere") == saved
    on_the_disk(() => {
      expect file_details.link_target(first_file) == "../elsewhere".bytes
    })
  })
}

test "changes wait for a link to be mended, and the route that they replace is kept"
    with scenarios {
  on_one_disk(() => {
    plays("echo 1", "{solving}Uj")
    move_and_link(first_file)

    window = start_window("echo 1")
    warnings = "Work not saved. Work on echo 1 couldn't be read."
    window.type_text("r")
    expect becomes_true(1s, () => screen(window).contains(warnings))
    window.resize(60, 20)
    expect has_all(types(window, ""), ["Enlarge it", warnings])

    window.resize(80, 24)
    on_the_disk(() => io.rename("data/elsewhere", first_file))
    expect becomes_true(2s, () => screen(window).contains("\n Other work was replaced and kept.\n"))
    quits(window)
    expect has_all(types(start_window(""), ""), [" ══1:r══ ", "your best 15 "])
  })
}

test "a last.json that's a link is set aside" with scenarios {
  on_one_disk(() => {
    plays("leap 1", "r")
    move_and_link("data/needles/last.json")

    window = start_window("")
    expect has_all(types(window, ""), ["echo · design", "Damaged saved work was set aside."])
    expect types(window, "o").contains("leap 1 machine 24 started")
    quits(window)
    expect not window.terminal_output().contains("needles: ")
    on_the_disk(() => {
      expect file_details.link_target("data/needles/last.json.damaged-1") == "../elsewhere".bytes
    })
  })
}

test "a folder that can't be read is warned of until another design is opened" with scenarios {
  on_one_disk(() => {
    plays("echo 1", solving)
    on_the_disk(() => file_details.chmod("data/needles", 0))
    window = start_window("echo 1")
    expect types(window, "").contains("Work not saved. Some work couldn't be read.")

    on_the_disk(() => file_details.chmod("data/needles", 0o700))
    expect becomes_true(1s, () => screen(window).contains("\n Some work couldn't be read.\n"))
    expect types(window, "n").contains("Find the shape")
  })
}

test "the first design that can't be read is named, and then any that's opened" with scenarios {
  on_one_disk(() => {
    for design in ["leap 1", "overlay 10", "overlay 9"] {
      plays(design, "r")
      on_the_disk(() => file_details.chmod("data/needles/{design.replace(" ", "-")}.json", 0))
    }

    window = start_window("overlay 8")
    expect types(window, "").contains("Work on overlay 9 couldn't be read.")
    expect not types(window, "p").contains("couldn't be read")
    expect types(window, "nnn").contains("Work on overlay 10 couldn't be read.")
    quits(window)
  })
}

test "a file that can't be read during play is named until its work is saved" with scenarios {
  on_one_disk(() => {
    plays("echo 1", solving)
    window = start_window("echo 1")
    on_the_disk(() => file_details.chmod(first_file, 0))
    types(window, "un")
    wait(1s)
    expect types(window, "n").contains("Work not saved. Work on echo 1 couldn't be read.")

    on_the_disk(() => file_details.chmod(first_file, 0o600))
    expect becomes_true(1s, () => screen(window).contains("Find the shape"))
    quits(window)
    expect has_all(types(start_window("echo 1"), ""), ["Cost 14 ", "your best 15 "])
  })
}
