fn echo(number: Int) -> DesignId { DesignId { level: :echo, number } }

const not_saved = "Work not saved."

test "not saved lasts while the latest save has failed or a change is overdue" {
  var warnings = Warnings.new()
  warnings.note_save(Trouble { failure: io.Error { path: "needles", reason: :full } }, Set())
  warnings.dismiss()
  expect warnings.sentences() == [not_saved]

  warnings.note_save(Trouble {}, Set())
  expect warnings.sentences().is_empty()

  warnings.refresh(echo(1), true, _ => true)
  warnings.dismiss()
  expect warnings.sentences() == [not_saved]
}

test "word of damage or of a copy outlasts good saves, until it's dismissed" {
  (met, sentence) = each(
    (Trouble { has_set_aside: true }, "Damaged saved work was set aside."),
    (Trouble { copies: Set.of(["echo-1.json.kept-1"]) }, "Other work was replaced and kept."),
  )

  // The same trouble is told again if it happens again.
  var warnings = Warnings.new()
  for _ in 0..2 {
    warnings.note_save(met, Set())
    warnings.note_save(Trouble {}, Set.of([echo(1)]))
    expect warnings.sentences() == [sentence]
    warnings.dismiss()
    expect warnings.sentences().is_empty()
  }
}

// Returns what's said where echo 2, 3 and 4 couldn't be loaded.
fn said_of_unread(is_dismissed: Bool, open: Int, waiting: [Int], saved: [Int]) -> Text {
  var warnings = Warnings.new(Trouble { unread: Set.of([echo(4), echo(2), echo(3)]) })
  if is_dismissed { warnings.dismiss() }
  warnings.note_save(Trouble {}, Set.of(saved.map(number => echo(number))))
  warnings.refresh(echo(open), false, id => waiting.has(id.number))
  warnings.sentences().join(" ")
}

test said_of_unread {
  false, 3, [4], []      => "Work on echo 2 couldn't be read."
  false, 1, [], [2]      => ""
  true, 1, [1], []       => ""
  true, 4, [3], []       => "Work on echo 4 couldn't be read."
  true, 1, [4, 3, 1], [] => "Work on echo 3 couldn't be read."
  true, 4, [], [4]       => ""
}
