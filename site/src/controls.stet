// The panel that a player searches with.
import icons { Icon }
import ./day { HourSlider }
import ./game { FlagMove }
import ./play
import ./units { along_step, depth_step, slope_width }
import ./words

const double_tap_ms = 400.0

pub view Controls() {
  <section class="controls" aria-label="Search">
    <ReadingsLeft/>
    if play.rules.has_clock { <HoursLeft/> }
    <Slider
      label="Along"
      shown={words.meters(play.aim.along)}
      min="0"
      max="{slope_width}"
      step="{along_step}"
      position={play.aim.along}
      on.slide={play.aim_along(value)}
    />
    <Slider
      label="Depth"
      shown="{play.aim.depth} cm"
      min="{depth_step}"
      max="{play.terrain.ash_depth(play.aim.along)}"
      step="{depth_step}"
      position={play.aim.depth}
      on.slide={play.aim_down(value)}
    />
    // On a narrow screen the chart and its slider are out of sight, so here's another.
    <div class="when-stacked">
      <SliderRow label="Time" shown={words.clock(play.hour * 60)}>
        <HourSlider label="Time"/>
      </SliderRow>
    </div>
    <div class="actions">
      <ProbeButton/>
      <button on.click={play.toggle_flag()}>
        <Icon name={icons.flag_triangle_right}/>
        {flag_label(play.game.flag_move(play.aim.along))}
      </button>
      <button
        class.primary={not play.can_probe and play.game.obstacle(play.aim) is none}
        on.click={play.bury()}
      >
        <Icon name={icons.egg}/>
        if play.rules == :one_egg { "Bury the egg" } else { "Bury an egg" }
      </button>
    </div>
    <div class="tallies">
      <p class="flagged">{words.flagged(play.game)}</p>
      if play.rules == :laying_day { <EggsLeft/> }
    </div>
    <p class="finding" role="status">{words.finding(play.game, play.aim, play.hour_felt)}</p>
    if play.rules == :laying_day { <StandingReasons/> }
    if play.game.vent_count() > 1 { <p class="shoulder">{words.shoulder_warning}</p> }
  </section>
}

view ProbeButton() {
  var last_press: F64? = none

  // The clock moves on after a probe, so a double click would take the next hour's reading too.
  // Not every browser counts taps, so those are timed.
  fn press(click: PointerEvent) {
    is_quick = @last_press is some(last) and click.time_stamp - last < double_tap_ms
    @last_press = click.time_stamp
    if play.rules.has_clock and (click.click_count > 1 or (click.touch and is_quick)) { return }
    play.probe()
  }

  <button
    class="probe"
    class.primary={play.can_probe and not play.game.has_passed(play.hour)}
    disabled={not play.can_probe}
    on.click={press(event)}
  >
    <Icon name={icons.thermometer}/>
    "Probe at {words.clock(play.hour * 60)}"
  </button>
}

table flag_label(move: FlagMove) -> Str {
  :plant => "Flag a vent"
  :lift  => "Remove flag"
  :move  => "Move flag here"
}

view ReadingsLeft() {
  live left = play.game.readings_left()

  <p class="readings-left">
    <strong>{words.readings_left(@left)}</strong>
    <span aria-hidden="true">
      for i in 0..play.game.allowance { <i class.spent={i >= @left}></i> }
    </span>
  </p>
}

view EggsLeft() {
  live left = play.game.eggs_left()

  <p class="eggs-left">
    for i in 0..play.rules.eggs { <i class.laid={i >= @left}></i> }
    "{@left.with_noun("egg", "eggs")} left"
  </p>
}

view HoursLeft() {
  live gone = play.game.hours_gone()

  <p class="clock">
    <strong>{words.time(play.game)}</strong>
    <span role="img" aria-label={words.hours_gone(play.game)}>
      for i in 0..24 {
        <i class.gone={i < @gone} class.chosen={i == play.rules.hours_before(play.hour)}></i>
      }
    </span>
    <small>"{(24 - @gone).with_noun("hour", "hours")} left"</small>
  </p>
}

// Why a probe or an egg would be refused. Unlike a refusal, each stays for as long as it's true.
view StandingReasons() {
  <div class="reasons" role="status">
    if words.too_late(play.game, play.hour) is some(reason) {
      <p><Icon name={icons.clock}/>{reason}</p>
    }
    if words.no_room(play.game, play.aim) is some(reason) {
      <p><Icon name={icons.egg_off}/>{reason}</p>
    }
  </div>
}

view Slider(label: Str, shown: Str, position: Int, on.slide: Int, ...input) {
  <SliderRow label={label} shown={shown}>
    <input
      type="range"
      aria-label={label}
      aria-valuetext={shown}
      ...
      value={position}
      on.input={on.slide(value)}
    />
  </SliderRow>
}

view SliderRow(label: Str, shown: Str, children: view()) {
  <div class="slider">
    <span aria-hidden="true">{label}</span>
    children()
    <b>{shown}</b>
  </div>
}
