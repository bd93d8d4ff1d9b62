// The canvas, the loop that paints it, and aiming with a pointer.
import browser
import ./keys
import ./marks { MarkKey }
import ./paint/frame { Frame }
import ./paint/motion { Motion, Target }
import ./paint/pen { is_lost }
import ./paint/scene { Painter, Setup }
import ./play
import ./travel
import ./words

// The mother digs once for each reading and each nest, and stays beside the last.
live target = Target {
  along: (play.outcome?.eggs.last()?.nest else play.aim).along,
  minute: play.minute,
  probes: play.game.readings.size,
  eggs: play.game.nests.size,
  is_incubating: play.is_incubating,
}

fn animate(canvas: HTMLCanvasElement) {
  pen = canvas.get_context("2d") else return
  var painter: Painter? = none
  var motion = Motion.at_rest(@target)
  var last_frame = await Window.next_frame()
  loop {
    now = await Window.next_frame()

    // A hidden tab gets no frames, so a long gap counts as a short one.
    motion.advance(min(now - last_frame, 250.0) / 1000.0, @target)
    if play.prefers_stillness() { motion = Motion.at_rest(@target) }
    last_frame = now
    frame = Frame { width: F64(canvas.client_width), height: F64(canvas.client_height) }
    if min(frame.width, frame.height) < 100.0 or is_lost(pen) { continue }
    setup = Setup { frame, pixel_ratio: window.device_pixel_ratio, address: travel.address }
    if painter?.setup != setup or painter?.is_intact() == false {
      painter = Painter(pen, setup, play.terrain)
      motion = Motion.at_rest(@target)
    }

    if edit painter is some(it) { it.paint(play.game, play.aim, motion, play.time_lapse) }
  }
}

fn aim_with(event: PointerEvent) {
  frame = Frame { width: event.width, height: event.height }
  play.aim_at(frame.spot_near(play.terrain, event.x, event.y))
}

pub view Stage() {
  var is_dragging = false

  // On a short screen, the buttons that start the time-lapse are a scroll away from the picture.
  task show_the_lapse {
    run while play.is_incubating

    // The panel takes the focus as it's drawn, which may scroll the page too.
    await next_draw()
    Window.scroll_into_view("picture")
  }

  <figure class="stage">
    <canvas
      id="picture"
      role="application"
      tabindex="0"
      aria-label={words.picture(play.game, play.aim)}
      on.mount={await animate(element)}
      on.keydown={keys.press_on_canvas(event)}
      on.pointerdown={
        @is_dragging = event.button == 0
        if @is_dragging { aim_with(event) }
      }
      on.pointermove={if @is_dragging { aim_with(event) }}
      on.pointerup={@is_dragging = false}
      on.pointercancel={@is_dragging = false}
    ></canvas>
    if play.outcome is none { <SunKey/> } else { <HeatKey/> }
  </figure>
}

view SunKey() {
  <figcaption>
    <span><i class="warmth"></i>"The day's warmth, sinking"</span>
    <span><i class="chill"></i>"The night's chill"</span>
    if play.rules == :laying_day {
      <span><i class="barred"></i>"The next egg can't go here"</span>
    } else {
      <span>"The vents are hidden in the rock."</span>
    }
    <MarkKey/>
  </figcaption>
}

view HeatKey() {
  <figcaption>
    <span><i class="cold"></i>"Too cold"</span>
    <span><i class="right"></i>"{words.hatching_range()} at this hour"</span>
    <span><i class="hot"></i>"Too hot"</span>
    <span><i class="safe"></i>"Safe all day"</span>
    if play.rules == :laying_day { <span><i class="floor"></i>"No egg below this"</span> }
    if play.outcome is some(outcome)
        and not play.is_incubating
        and not outcome.nests_to_show().is_empty() {
      <span><i class="good"></i>"Three nests that would have worked"</span>
    }
    if not play.game.readings.is_empty() {
      <div class="kept">"Your readings:" <MarkKey/></div>
    }
  </figcaption>
}
