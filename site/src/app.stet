// A child draws a face and a line of speech. The face says the line, and then answers back.
import ./answer { Answer }
import ./bubble { Bubble }
import ./controls { Controls }
import ./easel { Easel }
import ./speaker { BrowserSpeaker, Speaker }

with Speaker = BrowserSpeaker {}

view Page() {
  <main class="theater light">
    <header class="bar">
      <h1>"The Doodle " <span>"Talks Back"</span></h1>
    </header>
    <div class="acts">
      <Easel/>
      <section class="act">
        <Bubble/>
        <Answer/>
        <Controls/>
      </section>
    </div>
  </main>
}
