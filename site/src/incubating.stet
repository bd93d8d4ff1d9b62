// The panel that follows the eggs while the time-lapse plays.
import icons { Icon }
import ./hatching
import ./lapse { Lapse }
import ./play
import ./score { Egg, Outcome }
import ./words

const shell = "M50 4C78 4 96 58 92 84C88 110 70 122 50 122C30 122 12 110 8 84C4 58 22 4 50 4Z"

pub view Incubating(outcome: Outcome, lapse: Lapse) {
  <section class="incubating" class.clutch={outcome.rules == :laying_day} aria-label="Incubation">
    if outcome.eggs is [egg] {
      <Candled egg={egg} lapse={lapse}/>
      <div>
        <h2 tabindex="-1" autofocus>"Day {lapse.day}"</h2>
        <Temperature egg={egg}/>
        <Skip/>
      </div>
    } else {
      <header>
        <h2 tabindex="-1" autofocus>"Day {lapse.day}"</h2>
        <Skip/>
      </header>
      for egg in outcome.eggs_from_the_left() key egg.nest.along {
        <div>
          <Candled egg={egg} lapse={lapse}/>
          <Temperature egg={egg}/>
          <small>"{words.meters(egg.nest.along)} along"</small>
        </div>
      }
    }
  </section>
}

view Temperature(egg: Egg) {
  live temperature = egg.day.at(play.minute)
  live fate_now = hatching.fate_between(@temperature, @temperature)

  <p class="temperature" class.cold={@fate_now == :too_cold} class.hot={@fate_now == :too_hot}>
    <b>{words.degrees(@temperature)}</b>
    " "
    {words.comfort(@fate_now)}
  </p>
}

view Skip() {
  <button class="small" on.click={play.end_lapse()}>
    <Icon name={icons.skip_forward}/>
    "Skip to the end"
  </button>
}

// The egg as if it were held up to a light, with the chick growing inside.
view Candled(egg: Egg, lapse: Lapse) {
  growth = if egg.is_hatched() { lapse.incubated } else { 0.0 }

  <svg class="egg" viewBox="0 0 100 126" aria-hidden="true">
    <path d={shell} fill="#f6b35e" stroke="#ffeedd" stroke-width="5"/>
    <circle cx="50" cy="84" r={26.0 * (1.0 - growth)} fill="#f08a2c"/>
    <g class="embryo" style.scale="{0.16 + 0.84 * growth}">
      <ellipse cx="50" cy="84" rx="32" ry="28" fill="#8f3f24"/>
      <circle cx="52" cy="44" r="20" fill="#8f3f24"/>
      <path d="M36 44L22 58L41 56Z" fill="#c75f28"/>
      <path d="M72 74Q66 102 38 92Q54 88 56 72Z" fill="#6f2e1c"/>
      <circle cx="46" cy="43" r="4.5" fill="#2c1410"/>
    </g>
  </svg>
}
