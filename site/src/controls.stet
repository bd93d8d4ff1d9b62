// The panel that a player searches with.
import icons { Icon }
import ./play
import ./units { along_step, depth_step, slope_width }
import ./words

pub view Controls() {
  <section class="controls" aria-label="Search">
    <ReadingsLeft/>
    <Slider
      label="Along"
      shown={words.meters(play.aim.along)}
      min="0"
      max="{slope_width}"
      step="{along_step}"
      position={play.aim.along}
      on.slide={play.aim_along(value)}
    />
    <Slider
      label="Depth"
      shown="{play.aim.depth} cm"
      min="{depth_step}"
      max="{play.terrain.ash_depth(play.aim.along)}"
      step="{depth_step}"
      position={play.aim.depth}
      on.slide={play.aim_down(value)}
    />
    <div class="actions">
      <button class="primary" disabled={not play.can_probe} on.click={play.probe()}>
        <Icon name={icons.thermometer}/>
        "Probe at {words.clock(play.hour * 60)}"
      </button>
    </div>
    <p class="finding" role="status">{words.finding(play.notes, play.aim, play.hour)}</p>
  </section>
}

view ReadingsLeft() {
  live left = play.game.readings_left()

  <p class="readings-left">
    <strong>"{@left.with_noun("reading", "readings")} left"</strong>
    <span aria-hidden="true">
      for i in 0..play.game.allowance { <i class.spent={i >= @left}></i> }
    </span>
  </p>
}

view Slider(label: Str, shown: Str, position: Int, on.slide: Int, ...input) {
  <div class="slider">
    <span aria-hidden="true">{label}</span>
    <input
      type="range"
      aria-label={label}
      aria-valuetext={shown}
      ...
      value={position}
      on.input={on.slide(value)}
    />
    <b>{shown}</b>
  </div>
}
