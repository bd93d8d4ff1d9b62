// A day at the spot that's aimed at, with the slider that chooses the hour.
import ./chart { Chart }
import ./notebook
import ./play
import ./sun { Rhythm }
import ./words

// Once the last egg is buried, nothing is hidden any more.
live known_days: List<Rhythm> = if play.game.revealed() is some(slope) {
  [slope.ground.rhythm(play.aim)]
} else {
  play.notes.possible_days(play.aim)
}

live is_known = not @known_days.is_empty()
live days = if @is_known { @known_days } else { play.notes.possible_sun_days(play.aim) }
live shown = if @is_known { Chart.of_temperatures(@days) } else { Chart.of_sun_alone(@days) }

live title = if play.game.nests.has(play.aim) {
  "A day in the nest"
} else if @is_known {
  "A day at this spot"
} else {
  "The sun at {play.aim.depth} cm"
}

// Once the game is over, the chart is for looking at any hour.
live hours_gone = if play.game.is_over() { 0 } else { play.game.hours_gone() }

pub view Day() {
  <section class="day" aria-label="The day">
    <div class="about">
      <h2>{@title}</h2>
      <p>{words.sun_at(@days)}</p>
      <QuietHours/>
    </div>
    <div class="graph">
      <Plot minute={play.minute}/>
      <HourSlider label="Hour"/>
      <div class="hours" aria-hidden="true">
        for hours in 0..24 by 6 {
          <span style.left="{chart.width(hours * 60)}%">
            {words.clock(play.rules.hour_at(hours) * 60)}
          </span>
        }
      </div>
      <p class="key">
        if @is_known { "The hatching range" } else { "The most swing that an egg can bear" }
      </p>
    </div>
  </section>
}

// It runs through the day in order, so on Laying Day it goes on past midnight.
pub view HourSlider(label: Str) {
  <input
    type="range"
    aria-label={label}
    aria-valuetext={words.clock(play.hour * 60)}
    min="{play.rules.first_hour}"
    max="{play.rules.unwrapped(play.rules.last_hour())}"
    disabled={play.is_incubating}
    value={play.rules.unwrapped(play.minute / 60)}
    on.input={play.choose_hour(value)}
  />
}

view QuietHours() {
  live both = notebook.quiet_hours(play.aim)
  live to_come = [@both.0, @both.1]
    .filter(hour => not play.game.has_passed(hour))
    .sorted_by(hour => play.rules.hours_before(hour))

  <p class="quiet">
    if @to_come.is_empty() { "The hours when it adds nothing here have passed." }
    for i, hour in @to_come key i {
      if i == 0 { "It adds nothing at " } else { " and " }
      <QuietHour hour={hour}/>
    }
  </p>
}

view QuietHour(hour: Int) {
  <button class="small" disabled={play.is_incubating} on.click={play.choose_hour(hour)}>
    {words.clock(hour * 60)}
  </button>
}

view Plot(minute: Int) {
  live band_top = @shown.y(@shown.band.high)
  live band_height = @shown.y(@shown.band.low) - @band_top

  <div class="plot" class.sun-alone={not @is_known}>
    <div class="band" style.top="{@band_top}%" style.height="{@band_height}%"></div>
    <svg viewBox="0 0 100 100" preserveAspectRatio="none" aria-hidden="true">
      <polygon points={@shown.outline(play.rules)}/>
    </svg>
    if @hours_gone > 0 {
      <div class="gone" style.width="{chart.width(@hours_gone * 60)}%"><span>"Gone"</span></div>
    }
    for tick in @shown.ticks() {
      <span class="tick" style.top="{@shown.y(tick)}%">
        if @is_known { {words.degrees(tick)} } else { {words.change(tick)} }
      </span>
    }
    <div class="now" style.left="{chart.x(minute, play.rules)}%"><b>{words.clock(minute)}</b></div>
    for i, reading in play.game.readings key i {
      if reading.spot != play.aim { continue }
      <i
        class="dot"
        style.left="{chart.x(reading.hour * 60, play.rules)}%"
        style.top="{@shown.y(reading.felt)}%"
      ></i>
    }
  </div>
}
