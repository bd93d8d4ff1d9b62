import ./play
import ./stage { Stage }

view Page() {
  <main class="dark">
    <h1>"A Nest in Warm Ash"</h1>
    <Stage/>
    <input
      type="range"
      aria-label="Hour"
      min="0"
      max="23"
      value={play.hour}
      on.input={play.choose_hour(value)}
    />
  </main>
}
