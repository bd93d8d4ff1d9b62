// The row of levels, and the heading of the one that's open.
import icons { Icon }
import ./levels { Level }
import ./play
import ./travel
import ./words

pub view Trail() {
  <nav aria-label="Levels">
    for level in Level.all {
      feathers = play.scores_shown.feathers[Int(level)]
      <button
        class="plain"
        aria-label="{level.title}, {feathers} of 3 feathers"
        aria-current={if level == travel.address.level { "true" }}
        on.click={travel.go_to_level(level)}
      >
        <span class="name">{level.title}</span>
        <span class="feathers">
          for i in 0..3 {
            <span class.won={i < feathers}><Icon name={icons.feather}/></span>
          }
        </span>
      </button>
    }
  </nav>
}

pub view Brief() {
  <header class="brief">
    <h2>{travel.address.level.title} " " <small>"slope {travel.address.code()}"</small></h2>
    <button class="ghost small" on.click={travel.go_to_new_slope()}>"New slope"</button>
    <button
      class="ghost small icon"
      aria-label="Copy a link to this slope"
      on.click={travel.copy_link()}
    >
      <Icon name={icons.link}/>
    </button>
    <p>
      {travel.address.level.advice()}
      if travel.address.level.probing_advice() is some(advice) {
        <span class.too-late={not play.can_probe}>" {advice}"</span>
      }
    </p>
    if play.rules == :laying_day and play.scores_shown.record is some(record) {
      <p class="record">
        <Icon name={icons.trophy}/>
        "Record: {words.readings_left(record)}, with all three hatched"
      </p>
    }
  </header>
}
