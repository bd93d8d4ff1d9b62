// The panel that tells how the egg did.
import icons { Icon }
import ./play
import ./score { Outcome }
import ./travel
import ./words

pub view Ending(outcome: Outcome) {
  <section class="ending" class.hatched={outcome.has_hatched_any()} aria-label="How it went">
    <h2 tabindex="-1" autofocus>{words.headline(outcome.eggs[0].fate)}</h2>
    <p class="story">{words.story(outcome.eggs[0])}</p>
    <ul>
      <Feather
        is_won={outcome.has_hatched_any()}
        goal="Hatch the egg"
        detail={words.hatching_detail(outcome.eggs[0])}
      />
      <Feather
        is_won={outcome.has_found_all()}
        goal="Flag every vent"
        detail={words.vents_detail(outcome)}
      />
      <Feather
        is_won={outcome.is_easy_climb()}
        goal="Spare the chick a long dig"
        detail={words.climb_detail(outcome)}
      />
    </ul>
    <div class="next">
      if outcome.has_hatched_any() and travel.address.level.next() is some(next) {
        <button class="primary" on.click={travel.go_to_level(next)}>
          "On to {next.title}"
          <Icon name={icons.arrow_right}/>
        </button>
      } else {
        <button class="primary" on.click={travel.go_to_new_slope()}>"Try another slope"</button>
      }
      <button on.click={play.start_lapse()}><Icon name={icons.rotate_ccw}/>"Watch again"</button>
    </div>
  </section>
}

view Feather(is_won: Bool, goal: Str, detail: Str) {
  <li class.won={is_won}>
    <Icon name={icons.feather}/>
    <div>
      <strong>
        <span class="sr-only">
          if is_won { "Won: " } else { "Missed: " }
        </span>
        {goal}
      </strong>
      <small>{detail}</small>
    </div>
  </li>
}
