// The page that explains the puzzle.
import extra/tui { Frame }
import ./machine { cut_price, pause_price, stitch_price }
import ./styles { plain }

pub fn draw(edit frame: Frame, top: Int) {
  for row, line in text().lines() { frame.put(1, top + row, line, plain) }
}

pub fn text() -> Text {
  """
    Sew the design that's printed in thin lines. All the needles are on one bar,
    so they all make the same stitch. Where stitches coincide, the latest color
    shows. Any needles and any route will do, if the cloth ends up right.

    Set the needles (up to six, and they're free)
      arrows or h j k l   move along the bar, or move the bar up and down
      r y g b             put a red, yellow, green or blue needle here
      x    < >    Enter   remove it, slide all the needles, start sewing

    Sew
      arrows or h j k l   stitch with every needle at once            costs {stitch_price}
      1 to 6              pause that needle, or resume it for free    costs {pause_price}
      c or Space          cut the threads and travel, then lower      costs {cut_price}
      u r    U R          undo or redo a step, or all of them
      x                   drop the step that r would redo, and keep the rest
      Tab                 change the needles. R then redoes your route

    ━×━ is outside the design, so undo it. ━!b should be blue, so sew over it.
    m shows the machine's needles, and its route if you step through it.
    B shows your best route in the same way. o lists the designs with work.
    v shows the design or the stitches alone, and t labels each with its color.
    Press a key to go back.
    """
}
