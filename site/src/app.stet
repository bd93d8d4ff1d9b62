import widgets/dialog
import widgets/toasts
import ./controls { Controls }
import ./day { Day }
import ./ending { Ending }
import ./incubating { Incubating }
import ./notes { FirstSteps, Notes }
import ./play
import ./stage { Stage }
import ./trail { Brief, Trail }
import ./words

view Page() {
  <div class="page dark">
    <header class="masthead">
      <hgroup>
        <h1>"A Nest in Warm Ash"</h1>
        <p>"Find ash that stays at {words.hatching_range()} all day, and bury your egg there."</p>
      </hgroup>
      <Trail/>
    </header>
    <main class="board">
      <Stage/>
      <Day/>
      <div class="panel">
        <Brief/>
        if play.outcome is some(outcome) and play.time_lapse is some(lapse) {
          if play.is_incubating {
            <Incubating outcome={outcome} lapse={lapse}/>
          } else {
            <Ending outcome={outcome}/>
          }
        } else {
          <Controls/>
        }
        if not play.game.readings.is_empty() {
          <Notes/>
        } else if play.outcome is none {
          <FirstSteps/>
        }
      </div>
    </main>
    <dialog.ConfirmDialog/>
    <toasts.ToastList/>
  </div>
}
