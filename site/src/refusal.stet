// Says for a few seconds why something was refused, where that's in sight and in nobody's way.
import browser
import ./clearing { Band }

// A row of the notebook is all one button.
const any_control = ".masthead button, .board :is(button, input, tbody tr), .toasts .toast"

// This many pixels are kept clear above and below, which is more than rounding can take.
const margin = 2

var reason: Text? = none

// Each refusal gets a new element, so that a screen reader says a repeated one again.
var count = 0

// Pixels down from the top of the picture, so that it scrolls with the controls.
var top = 0

pub action show(text: Text) {
  restart if running

  @reason = text
  @count += 1
  await sleep(5s)
  @reason = none
}

pub view Refusal() {
  <div id="refusal" class="refusal" role="alert" style.top="{@top}px">
    if @reason is some(reason) {
      <p key={@count} on.mount={await keep_clear(element)}>{reason}</p>
    }
  </div>
}

// It moves again only if the page changes, and puts a control beneath it.
fn keep_clear(notice: HTMLElement) {
  place(notice)
  await next_draw()
  Window.scroll_into_view("refusal")
  loop {
    _ = await Window.next_frame()
    if not band_of(notice).is_clear_of(controls_in_line(notice)) { place(notice) }
  }
}

// Its first choice is to lie over the picture's key.
fn place(notice: HTMLElement) {
  stage = band_of(document.query_selector(".stage") else panic("the picture is always there"))
  wanted = Band { top: stage.bottom - notice.offset_height - 2 * margin, bottom: stage.bottom }
  found = clearing.find(wanted, Band { top: 0, bottom: Window.size().1 }, controls_in_line(notice))
  @top = found.top + margin - stage.top
}

fn controls_in_line(notice: HTMLElement) -> List<Band> {
  own = notice.get_bounding_client_rect()
  document.query_selector_all(any_control).filter_map(control => {
    box = control.get_bounding_client_rect()
    if box.left < own.right and own.left < box.right { band_of(control) } else { none }
  })
}

fn band_of(element: Element) -> Band {
  box = element.get_bounding_client_rect()
  Band { top: box.top.round().to_int_clamped(), bottom: box.bottom.round().to_int_clamped() }
}
