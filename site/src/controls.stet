// The panel that a player searches with.
import icons { Icon }
import ./game { FlagMove }
import ./play
import ./units { along_step, depth_step, slope_width }
import ./words

pub view Controls() {
  <section class="controls" aria-label="Search">
    <ReadingsLeft/>
    <Slider
      label="Along"
      shown={words.meters(play.aim.along)}
      min="0"
      max="{slope_width}"
      step="{along_step}"
      position={play.aim.along}
      on.slide={play.aim_along(value)}
    />
    <Slider
      label="Depth"
      shown="{play.aim.depth} cm"
      min="{depth_step}"
      max="{play.terrain.ash_depth(play.aim.along)}"
      step="{depth_step}"
      position={play.aim.depth}
      on.slide={play.aim_down(value)}
    />
    // On a narrow screen the chart and its slider are out of sight, so here's another.
    <div class="when-stacked">
      <Slider
        label="Time"
        shown={words.clock(play.hour * 60)}
        min="0"
        max="23"
        position={play.hour}
        on.slide={play.choose_hour(value)}
      />
    </div>
    <div class="actions">
      <button
        class="probe"
        class.primary={play.can_probe}
        disabled={not play.can_probe}
        on.click={play.probe()}
      >
        <Icon name={icons.thermometer}/>
        "Probe at {words.clock(play.hour * 60)}"
      </button>
      <button on.click={play.toggle_flag()}>
        <Icon name={icons.flag_triangle_right}/>
        {flag_label(play.game.flag_move(play.aim.along))}
      </button>
      <button class.primary={not play.can_probe} on.click={play.bury()}>
        <Icon name={icons.egg}/>
        "Bury the egg"
      </button>
    </div>
    <p class="flagged">{words.flagged(play.game)}</p>
    <p class="finding" role="status">{words.finding(play.notes, play.aim, play.hour)}</p>
    if play.game.vent_count() > 1 { <p class="shoulder">{words.shoulder_warning}</p> }
  </section>
}

table flag_label(move: FlagMove) -> Str {
  :plant => "Flag a vent"
  :lift  => "Remove flag"
  :move  => "Move flag here"
}

view ReadingsLeft() {
  live left = play.game.readings_left()

  <p class="readings-left">
    <strong>"{@left.with_noun("reading", "readings")} left"</strong>
    <span aria-hidden="true">
      for i in 0..play.game.allowance { <i class.spent={i >= @left}></i> }
    </span>
  </p>
}

view Slider(label: Str, shown: Str, position: Int, on.slide: Int, ...input) {
  <div class="slider">
    <span aria-hidden="true">{label}</span>
    <input
      type="range"
      aria-label={label}
      aria-valuetext={shown}
      ...
      value={position}
      on.input={on.slide(value)}
    />
    <b>{shown}</b>
  </div>
}
