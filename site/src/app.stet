import widgets/dialog
import widgets/toasts
import ./controls { Controls }
import ./day { Day }
import ./ending { Ending }
import ./game
import ./help { Help, HelpButton }
import ./incubating { Incubating }
import ./keys
import ./notes { FirstSteps, Notes }
import ./paint/pen { CanvasLettering, Lettering }
import ./play
import ./refusal { Refusal }
import ./stage { Stage }
import ./trail { Brief, Trail }
import ./travel
import ./units { Hour }
import ./words

with Lettering = CanvasLettering {}

// The saved game changes only by a move, so no handler can wipe it and give the readings back.
claim never uses Storage.set except [travel.make]

// A toast lies in a corner, over whatever is there. So it may bring good news, but no refusal.
claim before toasts.show(_, kind) { kind == :success }

// Burying the last egg is the only way to see the ground, and no egg is buried without asking.
// The question names the egg's own spot, and tells what's known of that one.
claim before travel.make(move) {
  if move is :bury(nest) {
    any words.before_burying(_, spot) returned known {
      spot == nest and any dialog.confirm(question, detail) returned is_meant {
        is_meant and question == "Bury the egg {words.place(nest)}?" and detail == known
      }
    }
  }
}

// A wait that would waste readings is never made without asking.
claim before travel.make(move) {
  if move is :probe(_, hour) {
    any game.Game.is_costly_wait(_, waited) returned is_costly {
      waited == hour
        and (not is_costly or any dialog.confirm(question) returned is_meant {
          is_meant and asks_to_wait(question, hour)
        })
    }
  }
}

spec fn asks_to_wait(question: Str, hour: Hour) -> Bool {
  question == "Wait until {words.clock(hour * 60)}?"
}

view Page() {
  <div class="page dark" on.keydown={keys.press(event)}>
    <header class="masthead">
      <hgroup>
        <h1>"A Nest in Warm Ash"</h1>
        <p>{words.goal(play.rules)}</p>
      </hgroup>
      <Trail/>
      <HelpButton/>
    </header>
    <main class="board">
      <Stage/>
      <Refusal/>
      <Day/>
      <div class="panel">
        <Brief/>
        if play.outcome is some(outcome) and play.time_lapse is some(lapse) {
          if play.is_incubating {
            <Incubating outcome={outcome} lapse={lapse}/>
          } else {
            <Ending outcome={outcome}/>
          }
        } else {
          <Controls/>
        }
        if not play.game.readings.is_empty() {
          <Notes/>
        } else if play.outcome is none {
          <FirstSteps/>
        }
      </div>
    </main>
    if keys.is_help_open { <Help/> }
    <dialog.ConfirmDialog/>
    <toasts.ToastList/>
  </div>
}
