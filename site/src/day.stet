// A day at the spot that's aimed at, with the slider that chooses the hour.
import ./chart { Chart }
import ./notebook
import ./play
import ./words

live known_days = play.notes.possible_days(play.aim)
live is_known = not @known_days.is_empty()

live shown = if @is_known {
  Chart.of_temperatures(@known_days)
} else {
  Chart.of_sun_alone(play.notes.possible_sun_days(play.aim))
}

pub view Day() {
  live quiet = notebook.quiet_hours(play.aim)

  <section class="day" aria-label="The day">
    <div class="about">
      <h2>
        if @is_known { "A day at this spot" } else { "The sun at {play.aim.depth} cm" }
      </h2>
      <p>{words.sun_at(play.notes.possible_sun_days(play.aim))}</p>
      <p class="quiet">
        "It adds nothing at "
        <QuietHour hour={@quiet.0}/>
        " and "
        <QuietHour hour={@quiet.1}/>
      </p>
    </div>
    <div class="graph">
      <Plot minute={play.hour * 60}/>
      <input
        type="range"
        aria-label="Hour"
        aria-valuetext={words.clock(play.hour * 60)}
        min="0"
        max="23"
        value={play.hour}
        on.input={play.choose_hour(value)}
      />
      <div class="hours" aria-hidden="true">
        for hour in 0..24 by 6 {
          <span style.left="{chart.x(hour * 60)}%">{words.clock(hour * 60)}</span>
        }
      </div>
      <p class="key">
        if @is_known { "The hatching range" } else { "The most swing that an egg can bear" }
      </p>
    </div>
  </section>
}

view QuietHour(hour: Int) {
  <button class="small" on.click={play.choose_hour(hour)}>{words.clock(hour * 60)}</button>
}

view Plot(minute: Int) {
  live band_top = @shown.y(@shown.band.high)
  live band_height = @shown.y(@shown.band.low) - @band_top

  <div class="plot" class.sun-alone={not @is_known}>
    <div class="band" style.top="{@band_top}%" style.height="{@band_height}%"></div>
    <svg viewBox="0 0 100 100" preserveAspectRatio="none" aria-hidden="true">
      <polygon points={@shown.outline()}/>
    </svg>
    for tick in @shown.ticks() {
      <span class="tick" style.top="{@shown.y(tick)}%">
        if @is_known { {words.degrees(tick)} } else { {words.change(tick)} }
      </span>
    }
    <div class="now" style.left="{chart.x(minute)}%"><b>{words.clock(minute)}</b></div>
    for i, reading in play.game.readings key i {
      if reading.spot != play.aim { continue }
      <i
        class="dot"
        style.left="{chart.x(reading.hour * 60)}%"
        style.top="{@shown.y(reading.felt)}%"
      ></i>
    }
  </div>
}
