// How to play, and a little about the real bird.
import icons { Icon }
import widgets/dialog
import widgets/shortcuts
import ./keys
import ./marks { MarkKey }
import ./play
import ./rules { Rules, nest_spacing }
import ./score
import ./words

pub view HelpButton() {
  <button class="ghost icon" aria-label="How to play" on.click={keys.show_help(true)}>
    <Icon name={icons.circle_question_mark}/>
  </button>
}

pub view Help() {
  <dialog.Dialog class="help" aria-label="How to play" on.close={keys.show_help(false)}>
    <h2 tabindex="-1" autofocus>"How to play"</h2>
    <p>
      "You're a maleo, a bird of Sulawesi that never sits on its egg. It buries it in ground that's "
      "warmed from below, and is thought to test the spot with its beak. Your egg hatches only if "
      <b>"every minute of the day"</b>
      " is within {words.hatching_range()}. Each slope has somewhere that will do."
    </p>
    // On Laying Day itself, its rules come first.
    if play.rules == :laying_day { <LayingDay/> }
    <div class="topics">
      <section>
        <h3>"Two kinds of heat"</h3>
        <p>
          "Vents in the rock give steady heat, which is greatest straight above them and grows with depth. "
          {words.shoulder_warning}
        </p>
        <p>
          "The sun's warmth sinks 5 cm an hour, and halves about every 13 cm. So 55 cm down, the "
          "warmest moment is midnight."
        </p>
      </section>
      <section>
        <h3>"Telling them apart"</h3>
        <p>
          "Twice a day the sun adds nothing at a given depth. Probe then, and you feel only steady heat."
        </p>
        <p>
          "The sun's strength differs from slope to slope. Probe a shallow spot at its warmest and "
          "its coolest, and the notebook works it out."
        </p>
        <p>
          "A probed spot's color is its steady heat, and its shape is what your readings prove:"
        </p>
        <MarkKey/>
      </section>
      <section>
        <h3>"Three feathers, on the first five levels"</h3>
        <ul>
          <li>"Hatch the egg."</li>
          <li>"Flag every vent, to within {score.flag_tolerance} cm."</li>
          <li>"Hatch it within {score.depth_tolerance} cm of the shallowest safe depth."</li>
        </ul>
        <p>"A nest doesn't have to be in a spot that you've probed."</p>
      </section>
      <section>
        <h3>"Keys"</h3>
        <shortcuts.Sheet commands={keys.commands}/>
        <p>"On the picture, the arrows aim and Enter probes."</p>
      </section>
    </div>
    if play.rules == :one_egg { <LayingDay/> }
    <footer>
      <button class="primary" on.click={keys.show_help(false)}>"Back to the slope"</button>
    </footer>
  </dialog.Dialog>
}

view LayingDay() {
  <div class="topics laying-day">
    <section>
      <h3>"Laying Day: one day"</h3>
      <p>
        "On the sixth level you probe from 06:00 through 05:00 next morning. A probe uses up its hour "
        "and every earlier one. You can wait for a later hour, and look at a past one, but never go "
        "back. Flags and eggs take no time."
      </p>
      <p>
        "The feathers are for hatching at least one egg, flagging every vent, and hatching all three. "
        "Your record is the most readings that you've had left with all three hatched."
      </p>
    </section>
    <section>
      <h3>"Laying Day: three eggs"</h3>
      <p>
        "An egg may lie {Rules.laying_day.deepest_nest} cm down at most, though you can probe deeper. "
        "Eggs must be at least {nest_spacing} cm apart along the slope, whatever their depths. Stripes "
        "show where the next can't go."
      </p>
      <p>
        "You can probe and flag between eggs, but can't move one. The first two tell you nothing, and "
        "the third ends the game."
      </p>
    </section>
  </div>
}
