// The canvas, which is painted again whenever the game or the player's hand changes.
import browser
import ./game
import ./hand
import ./picture/aim_line
import ./picture/browning { Browning }
import ./picture/charted
import ./picture/drawing { Frame, Pen }
import ./picture/graphite
import ./picture/pieces
import ./rules/forecast
import ./rules/vector { Vector }

const finest_pixel_ratio = 2.0

// The ball sinks during this first part of the warming.
const sinking_share = 0.16

pub view SheetOfPaper() {
  var screen: Pen? = none
  var size_on_page = (0, 0)
  var frame = Frame { width: 0, height: 0 }
  var layers = Browning()
  var needs_fitting = true

  // A restart of the browser's graphics takes canvases away, and gives them back one by one, wiped.
  // It may take the layers and not the screen.
  var lost_canvases = Set<Int>()

  fn watch(canvas: HTMLCanvasElement) {
    @screen = canvas.get_context("2d")
    measure()
    ResizeObserver(_ => measure()).observe(canvas)
    for i, watched in [canvas] + @layers.layers().map(it => it.canvas) {
      watched.on_contextlost(_ => lose_canvas(i))
      watched.on_contextrestored(_ => { @lost_canvases.swap_remove(i) })
    }
  }

  fn lose_canvas(which: Int) {
    @lost_canvases.add(which)
    @needs_fitting = true
    hand.lose_sheet()
  }

  // At a new size, a pointer that hasn't moved is somewhere else on the paper.
  fn measure() {
    canvas = @screen?.canvas else return
    measured = (canvas.client_width, canvas.client_height)
    if measured != @size_on_page { hand.call_off_drag() }
    @size_on_page = measured
    @frame = frame_for(canvas)
  }

  // A release can come before the news that the sheet has changed size, or gone.
  fn release(event: PointerEvent) {
    measure()
    if @screen is some(pen) and drawing.is_lost(pen) { hand.call_off_drag() }
    hand.release(event)
  }

  task repaint {
    run while @frame.width > 0 and @frame.height > 0 and @lost_canvases.is_empty()
    restart on @frame, game.phase, game.hole.marks, game.baked, hand.gesture, hand.nib

    pen = @screen else return
    if @needs_fitting or drawing.frame_of(pen) != @frame {
      drawing.fit(pen, @frame)
      hand.face_sheet(@frame.is_turned())
      @layers.start(game.hole.course.plan, @frame)
      @needs_fitting = false
    }

    paint(pen, edit @layers)
  }

  <canvas
    id="sheet"
    role="img"
    aria-label="The sheet of paper"
    tabindex="0"
    on.keydown={press_key(event)}
    on.mount={watch(element)}
    on.pointerdown={hand.press(event)}
    on.pointermove={hand.move(event)}
    on.pointerup={release(event)}
    on.pointercancel={hand.interrupt(event)}
    on.contextmenu.prevent={hand.right_click(event)}
  ></canvas>
}

// `on.keydown.space` would miss a Space that's pressed while Shift is held for small steps.
fn press_key(event: KeyEvent) {
  if event.key != " " { return }
  event.prevent_default()
  hand.press_space(event)
}

fn frame_for(canvas: HTMLCanvasElement) -> Frame {
  ratio = min(window.device_pixel_ratio, finest_pixel_ratio)
  Frame {
    width: (F64(canvas.client_width) * ratio).to_int_clamped(),
    height: (F64(canvas.client_height) * ratio).to_int_clamped(),
  }
}

fn paint(pen: Pen, edit sheet: Browning) {
  sheet.catch_up(game.hole.rolls, if game.phase is :rolling(tick) { some(tick) } else { none })
  hole = game.hole.course.plan.hole
  if game.phase is :warming(progress) { sheet.flood(hole, progress) }
  if game.phase == :revealed { sheet.flood(hole, 1.0) }
  sheet.draw(pen)
  if game.phase == :revealed { charted.draw(pen, game.hole) }
  if game.phase is :warming(progress) { browning.draw_heat_front(pen, hole, progress) }
  pieces.draw_tee(pen, game.hole.course.plan.tee)
  paint_tracks(pen)
  paint_marks(pen)
  paint_ball(pen)
}

fn paint_marks(pen: Pen) {
  for mark in hand.marks {
    if game.phase == :revealed {
      graphite.draw_judged(pen, game.hole, mark)
    } else {
      graphite.draw(pen, mark)
    }
  }

  if game.phase != :revealed {
    for part in game.baked { graphite.draw_baked(pen, part) }
  }

  if hand.gesture is some(:erasing(held, _)) and held.is_on_paper() {
    graphite.draw_eraser(pen, held.point())
  }

  if hand.nib is some(nib) { graphite.draw_pencil(pen, nib) }
}

// A putt that's still rolling is drawn only as far as the ball.
fn paint_tracks(pen: Pen) {
  for i, rolled in game.hole.rolls {
    if i == game.hole.strokes() - 1 and game.phase is :rolling(tick) {
      pieces.draw_track(pen, rolled.track[..=tick])
      pieces.draw_embers(pen, rolled.track[..=tick])
    } else {
      pieces.draw_track(pen, rolled.track)
    }
  }
}

fn paint_ball(pen: Pen) {
  match game.phase {
    :at_rest => {
      if hand.gesture is some(:pulling(anchor, held)) {
        pieces.draw_pull(pen, anchor, held, hand.slack)
      }

      (plan, ball) = (game.hole.course.plan, game.hole.ball())
      if hand.aim is some(shot) { pieces.draw_putter(pen, ball, shot) }
      pieces.draw_ball(pen, Vector.of(ball))

      // This goes over the ball, which would hide the end of a short line.
      if hand.aim is some(shot) {
        aim_line.draw(pen, forecast.foresee(plan, game.hole.rolls, ball, shot))
      }
    }
    :rolling(tick) => if game.hole.rolls.last() is some(rolled) {
      pieces.draw_ball(pen, Vector.of(rolled.track[tick]))
    }
    :warming(progress) if progress < sinking_share => {
      sunk = progress / sinking_share
      place = Vector.of(game.hole.ball()).toward(Vector.of(game.hole.course.plan.hole), sunk.sqrt())
      pieces.draw_ball(pen, place, scale: 1.0 - sunk * sunk)
    }
    :warming(_) | :revealed => {}
  }
}
