// These tests follow the keys in README.md and NOTES.md, and look at what the player ends up with.
import /test/typist { after, solving }
import ./design_id { DesignId }
import ./machine { Step }

const left = Step.stitch(:left)
const right = Step.stitch(:right)
const up = Step.stitch(:up)
const down = Step.stitch(:down)

fn App.needles(self) -> Text {
  @game.tape.machine.bar.needles.map(needle => "{needle.column} {needle.thread.name}").join(", ")
}

fn App.route(self) -> read List<Step> { @game.tape.machine.route }

test "the cursor moves along the bar, and the bar moves up and down" {
  (typed, column, row) = each(("", 9, 3), ("h", 8, 3), ("l", 10, 3), ("k", 9, 2), ("j", 9, 4))
  state = after("r" + typed)
  expect state.game.cursor == column and state.game.tape.machine.bar.row == row
  expect state.needles() == "9 red"
}

test "each letter puts a needle at the cursor, and x removes that one" {
  expect after("rlylglb").needles() == "9 red, 10 yellow, 11 green, 12 blue"
  expect after("rlylghx").needles() == "9 red, 11 green"
}

test "< slides the needles to the left, and > to the right" {
  expect after("rllb<").needles() == "8 red, 10 blue"
  expect after("rllb>").needles() == "10 red, 12 blue"
  expect after("rllb<<").game.cursor == 11
}

test "each direction has its stitch" { expect after("r\rhjkl").route() == [left, down, up, right] }

test "each digit pauses its needle, and resumes it" {
  index = each(0..6)
  expect after("rlrlrlrlrlr\r{index + 1}{index + 1}").route() == [:pause(index), :resume(index)]
}

test "u and r wind one step, and U and R wind all of them" {
  expect after("r\rlkhu").route() == [right, up]
  expect after("r\rlkhU").route().is_empty()
  expect after("r\rlkhUr").route() == [right]
  expect after("r\rlkhUR").route() == [right, up, left]
  expect after("r\rlkhuuR").route() == [right, up, left]
}

test "x drops the next step to redo, and u doesn't bring it back" {
  expect after("r\rlkhUrxR").route() == [right, left]
  expect after("r\rlkhUrxuR").route() == [right, left]
  expect after("r\rlkhUxxxxR").route().is_empty()
}

test "Tab goes back to the needles, and R sews the whole kept route with them" {
  threading = after("r\rlkhu\t")
  expect threading.game.phase == :threading and threading.route().is_empty()

  state = after("r\rlkhu\tb<\rR")
  expect state.needles() == "8 blue" and state.route() == [right, up, left]
}

const sewing = "rllb\rlkhhuu"
const watching = "rllb\rlmll"

test "a key's other name does the same" {
  (typed, other, usual): (Str, Key, Str) = each(
    (each("rllb", sewing, watching), Key.left, "h"),
    (each("rllb", sewing, watching), Key.right, "l"),
    (each("rllb", sewing), Key.up, "k"),
    (each("rllb", sewing), Key.down, "j"),
    ("rllb", Key.char(','), "<"),
    ("rllb", Key.char('.'), ">"),
    ("rllb", each(Key.backspace, :delete), "x"),
    ("rllb", Key.tab, "\r"),
    (sewing, Key.char(' '), "c"),
    (sewing, Key.backspace, "u"),
    (sewing, Key.delete, "x"),
    (sewing, Key.home, "U"),
    (sewing, Key.end, "R"),
    (watching, Key.char(' '), "\r"),
    (watching, Key.escape, "m"),
  )

  expect after(typed, [other]) == after(typed + usual) and after(typed + usual) != after(typed)
}

test "any other key does nothing" {
  (typed, used) = each(("rllb", "hjklrygbx<>,."), (sewing, "hjkl123456c urURx"), (watching, "hl "))

  before = after(typed)
  var unused: List<Key> = [:page_up, :page_down, :insert, :function(1), :char('é')]
  for code in u8(' ')..=u8('~') {
    if not used.has(code) and not "np[]vt?mBo".has(code) { unused.push(:char(Char(code))) }
  }

  for key in unused {
    var state = copy before
    press(edit state, key)
    expect state == before
  }
}

test "the keys for any time work in each phase, and leave the work alone" {
  typed = each("rllb", sewing, watching)
  before = after(typed)
  expect after(typed + "nnp").id == DesignId { level: :echo, number: 2 }
  expect after(typed + "]][").id == DesignId { level: :neighbors, number: 1 }
  expect ["v", "vv", "vvv"].map(more => after(typed + more).look) == [:design, :stitches, :both]
  expect after(typed + "t").has_letters and after(typed + "?").is_help_open
  expect after(typed + each("np", "][", "v", "t", "?x", "m", "B", "o")).game == before.game
}

test "stepping through the machine's route stops it playing" {
  expect after("m ").demo?.is_playing == true
  expect after(each("m  ", "m l", "m h")).demo?.is_playing == false
}

test "a kept route is still there after a look at another design, even with an empty bar" {
  away = each("np", "][")
  state = after("r\rlk\tx{away}b\rR")
  expect state.needles() == "9 blue" and state.route() == [right, up]
}

test "needles with no route are kept too, and so is a best cost" {
  expect after("rnp").needles() == "9 red"

  state = after(solving + "\txhhhhhhhxhhhhhhhxnp")
  expect state.needles() == "" and state.game.best() == 15
}

test "m and B switch straight between the two routes, and each key goes back from its own" {
  before = after(solving + "Uj")
  expect after(solving + "UjmlB") == after(solving + "UjB")
  expect after(solving + "UjBlm") == after(solving + "Ujm")
  expect after(solving + "UjBllhjurx ").game == before.game
  expect after(solving + "UjBl", [each(Key.char('B'), :escape)]) == before
}

fn App.selection(self) -> Int? { (try @list).chosen()?.number }

test "the selection begins on the open design if it's listed, and otherwise on the first" {
  expect after("nrnrnrpo").selection() == 3
  expect after("nrnrnrno").selection() == 2 and after("nrnrnrxo").selection() == 2
  expect after("o", [:down, :page_down, :up, :enter]) == after("o")
}

test "the selection moves by one or by a screenful, and stops at the ends" {
  (moves, number): (List<Key>, Int) = each(
    ([:down, :char('j')], 3),
    ([:up], 1),
    ([:page_down, :up, :char('k')], 17),
    ([:page_down, :page_down], 37),
    ([:page_down, :page_down, :page_down, :down], 40),
    ([:page_down, :down, :page_up], 2),
    ([:down, :page_up], 1),
  )

  expect after("rn".repeat(40) + "o", moves).selection() == number
}

test "Enter opens the selected design, and o or Esc goes back to what was shown" {
  expect after("rnbmok\r") == after("rnbp") and after("rnbmo\r") == after("rnb")

  typed = each("rllb", sewing, watching)
  expect after(typed + "oj", [each(Key.char('o'), :escape)]) == after(typed)
}

test "any other key does nothing in the list" {
  var unused: List<Key> = [:left, :right, :home, :end, :tab, :backspace, :delete]
  for code in u8(' ')..=u8('~') {
    if not "jko".has(code) { unused.push(:char(Char(code))) }
  }

  expect after("rnrnrpo", [each(unused)]) == after("rnrnrpo")
}

// Few places, so that needles are often put back, and both ends, so that slides meet the frame.
table Place | column: Int {
  left_end  | 0
  left      | 1
  middle    | 9
  beside    | 10
  right     | 17
  right_end | 18
}

// Something that a player may do between Tab and Enter.
type Change =
  | put(Place, Thread)
  | remove(machine.NeedleIndex)
  | remove_all
  | slide(Direction)
  | look_away

// A model of NOTES.md's rules for whose pauses are whose. `old_places` has the place of each
// needle that was last sewn with, as slides have carried it.
type Tinkerer { state: App, old_places: List<Int> }

fn Tinkerer.types(edit self, typed: Str) { typist.types(edit @state, typed) }

fn Tinkerer.types_at(edit self, column: Int, typed: Str) {
  @types("h".repeat(18) + "l".repeat(column) + typed)
}

fn Tinkerer.places(self) -> List<Int> {
  @state.game.tape.machine.bar.needles.map(needle => Int(needle.column))
}

fn Tinkerer.kept_route(self) -> List<Step> { @state.route() + @state.game.tape.undone.reversed() }

fn Tinkerer.makes(edit self, change: Change) {
  places = @places()
  match change {
    :put(place, thread) => @types_at(place.column, "{thread.letter}")
    :remove(index) => if places.get(index) is some(column) { @types_at(column, "x") }
    :remove_all => {
      for column in places { @types_at(column, "x") }
      @types("\r")  // An empty bar can't start sewing, so this settles nothing.
    }
    :slide(direction) => {
      @types(match direction {
        :left => "<"
        :right => ">"
        :up => "k"
        :down => "j"
      })

      if @places() != places { @old_places = @old_places.map(place => place + direction.dx) }
    }
    :look_away => @types("?xm mnp][")
  }
}

// Returns the new number of each old needle that has a partner.
fn Tinkerer.new_numbers(self) -> Map<Int, Int> {
  places = @places()
  var added = places.filter(place => not @old_places.has(place)), numbers = Map<Int, Int>()
  for index, old_place in @old_places {
    if not places.has(old_place) and added.is_empty() { continue }
    place = if places.has(old_place) { old_place } else { added.remove(0) }
    numbers[index] = places.find(place) else panic("that place has a needle")
  }

  numbers
}

// Goes back to the needles, changes them and starts sewing, and expects the model's route.
fn Tinkerer.tries_other_needles(edit self, changes: [Change]) {
  route = @kept_route()
  @old_places = @places()
  @types("\t")
  for change in changes { @makes(change) }
  if @places().is_empty() { @types("r") }
  expect @kept_route() == route

  numbers = @new_numbers()
  var expected = List<Step>()
  for step in route {
    match step {
      :pause(index) => if numbers.get(index) is some(number) { expected.push(:pause(number)) }
      :resume(index) => if numbers.get(index) is some(number) { expected.push(:resume(number)) }
      else => expected.push(step)
    }
  }

  @types("\r")
  expect @kept_route() == expected
  expect (@state.notice is not none) == (expected.size < route.size)
}

// Pauses each needle but the last for a part of its own, and leaves some steps to redo.
fn Tinkerer.sews_with_pauses(edit self) {
  @types("U")
  for number in 1..@places().size { @types("{number}kj{number}jk") }
  @types("1cjkcuu")
}

test "each pause follows its needle or that needle's partner, whatever is done to the bar" (
  rounds: List<List<Change>>,
) {
  var player = Tinkerer { state: after("rlglllllllb\r"), old_places: [] }
  for changes in rounds.first_items(4) {
    player.sews_with_pauses()
    player.tries_other_needles(changes.first_items(8))
  }
}

test "an old place is carried off the cloth and back, but not by an empty bar or a refused slide" {
  changes: List<Change> = each(
    [:remove(2), :slide(:right), :put(:right, :red), :put(:right_end, :red)],
    [:remove(2), :slide(:right), :slide(:left), :put(:left, :red), :put(:right_end, :red)],
    [:remove_all, :slide(:right), :look_away, :put(:beside, :red), :put(:right, :red)],
    [:slide(:right), :remove(0), :remove(1), :put(:beside, :red)],
  )

  var player = Tinkerer { state: after("hhhhhhhhhrlllllllllglllllllllb\r123"), old_places: [] }
  player.tries_other_needles(changes)
}
