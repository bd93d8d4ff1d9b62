// The panel that tells how the eggs did.
import icons { Icon }
import ./play
import ./score { Egg, Outcome }
import ./travel
import ./units { Spot }
import ./words

pub view Ending(outcome: Outcome) {
  <section class="ending" class.hatched={outcome.has_hatched_any()} aria-label="How it went">
    match outcome.rules {
      :one_egg => <OneEgg outcome={outcome} egg={outcome.eggs[0]}/>
      :laying_day => <Clutch outcome={outcome}/>
    }
    <div class="next">
      if outcome.has_hatched_any() and travel.address.level.next() is some(next) {
        <button class="primary" on.click={travel.go_to_level(next)}>
          "On to {next.title}"
          <Icon name={icons.arrow_right}/>
        </button>
      } else {
        <button class="primary" on.click={travel.go_to_new_slope()}>"Try another slope"</button>
      }
      <button on.click={play.start_lapse()}><Icon name={icons.rotate_ccw}/>"Watch again"</button>
    </div>
  </section>
}

view OneEgg(outcome: Outcome, egg: Egg) {
  <h2 tabindex="-1" autofocus>{words.headline(egg.fate)}</h2>
  <p class="story">{words.story(egg)}</p>
  <ul>
    <Feather is_won={egg.is_hatched()} goal="Hatch the egg" detail={words.hatching_detail(egg)}/>
    <VentsFeather outcome={outcome}/>
    <Feather
      is_won={outcome.is_easy_climb()}
      goal="Spare the chick a long dig"
      detail={words.climb_detail(outcome)}
    />
  </ul>
}

view Clutch(outcome: Outcome) {
  live hatched = outcome.eggs.count(egg => egg.is_hatched())
  live tally = "{@hatched} of {outcome.eggs.size} hatched"

  <h2 tabindex="-1" autofocus>{words.clutch_headline(@hatched)}</h2>
  <div
    class="nests fates"
    role="group"
    aria-label="Each egg's fate, and its lowest and highest temperature"
  >
    for egg in outcome.eggs_from_the_left() key egg.nest.along {
      <Nest spot={egg.nest}>
        <strong class="fate-{egg.fate.name}">{words.fate_name(egg.fate)}</strong>
        <b>{words.extremes(egg.day)}</b>
      </Nest>
    }
  </div>
  if score.spared(play.game) is some(left) { <Spared left={left}/> }
  if not outcome.nests_to_show().is_empty() {
    <p class="instead">"Eggs in these three nests would all have hatched:"</p>
    <div class="nests good">
      for spot in outcome.nests_to_show() key spot.along { <Nest spot={spot}></Nest> }
    </div>
  }
  <ul>
    <Feather is_won={outcome.has_hatched_any()} goal="Hatch at least one egg" detail={@tally}/>
    <VentsFeather outcome={outcome}/>
    <Feather is_won={outcome.has_hatched_all()} goal="Hatch all three" detail={@tally}/>
  </ul>
}

view Spared(left: Int) {
  record = travel.record else return

  if record.address == travel.address and record.readings_left == left {
    <p class="spared new"><Icon name={icons.trophy}/>{words.new_record(left, record.beaten)}</p>
  } else {
    <p class="spared">
      "You had {words.readings_left(left)}. Your record is {record.readings_left}."
    </p>
  }
}

// Pressing it takes the aim there, so that the chart shows its day.
view Nest(spot: Spot, children: view()) {
  <button class="plain" aria-current={if spot == play.aim { "true" }} on.click={play.aim_at(spot)}>
    children()
    <small>"{words.meters(spot.along)} along,"</small>
    <small>"{spot.depth} cm down"</small>
  </button>
}

view VentsFeather(outcome: Outcome) {
  <Feather
    is_won={outcome.has_found_all()}
    goal="Flag every vent"
    detail={words.vents_detail(outcome)}
  />
}

view Feather(is_won: Bool, goal: Str, detail: Str) {
  <li class.won={is_won}>
    <Icon name={icons.feather}/>
    <div>
      <strong>
        <span class="sr-only">
          if is_won { "Won: " } else { "Missed: " }
        </span>
        {goal}
      </strong>
      <small>{detail}</small>
    </div>
  </li>
}
