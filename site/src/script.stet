// The play's lines in order, and the buttons that arrange and play them.
import icons { Icon }
import ./cast { name_of }
import ./geometry { points_of }
import ./paper { path_of }
import ./performance
import ./play { Turn, most_lines }
import ./portrait { Portrait }
import ./studio

live count = studio.play.lines.size

pub view Script() {
  <section class="bar script">
    <h2><span class="step">"4"</span>"The play"</h2>
    <div class="cards" role="group" aria-label="The lines">
      for position, turn in studio.play.lines key turn.id {
        <Card position={position} turn={turn}/>
      }
    </div>
    <div class="bar edits">
      <button disabled={@count == most_lines} on.click={studio.add_line()}>
        <Icon name={icons.plus}/>"Add a line"
      </button>
      <button disabled={studio.position == 0} on.click={studio.move_line(:earlier)}>
        <Icon name={icons.arrow_left}/>"Earlier"
      </button>
      <button disabled={studio.position == @count - 1} on.click={studio.move_line(:later)}>
        <Icon name={icons.arrow_right}/>"Later"
      </button>
      <button disabled={not studio.has_friend} on.click={studio.give_line()}>
        <Icon name={icons.users}/>"Swap speaker"
      </button>
      <button disabled={@count == 1} on.click={studio.remove_line()}>
        <Icon name={icons.trash_2}/>"Remove line"
      </button>
    </div>
    <button class="play-all" disabled={not performance.is_ready} on.click={performance.play_all()}>
      <Icon name={icons.drama}/>"Play it all"
    </button>
  </section>
}

view Card(position: Int, turn: Turn) {
  <button
    class="line-card"
    class.on-stage={position == performance.on_stage}
    data-seat={turn.speaker}
    aria-label="Line {position + 1}, said by {name_of(turn.speaker)}"
    aria-pressed={position == studio.position}
    on.click={performance.choose_line(turn.id)}
  >
    <Portrait seat={turn.speaker} aria-hidden="true"/>
    <svg class="squiggle" viewBox="-20 -20 840 370" aria-hidden="true">
      <path class="ink" d={path_of(points_of(turn.speech))}/>
    </svg>
  </button>
}
