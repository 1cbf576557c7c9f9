// The play's lines in order, and the buttons that arrange them.
import icons { Icon }
import ./geometry { Line, points_of }
import ./paper { path_of }
import ./performance
import ./play { Turn, most_lines }
import ./studio

live count = studio.play.lines.size

pub view Script() {
  <section class="bar script">
    <h2><span class="step">"4"</span>"The play"</h2>
    <div class="cards" role="group" aria-label="The lines">
      for position, line in studio.play.lines key line.id {
        <Card position={position} line={line}/>
      }
    </div>
    <div class="bar edits">
      <button disabled={@count == most_lines} on.click={studio.add_line()}>
        <Icon name={icons.plus}/>"Add a line"
      </button>
      <button disabled={studio.position == 0} on.click={studio.move_line(:earlier)}>
        <Icon name={icons.arrow_left}/>"Earlier"
      </button>
      <button disabled={studio.position == @count - 1} on.click={studio.move_line(:later)}>
        <Icon name={icons.arrow_right}/>"Later"
      </button>
      <button disabled={@count == 1} on.click={studio.remove_line()}>
        <Icon name={icons.trash_2}/>"Remove line"
      </button>
    </div>
  </section>
}

view Card(position: Int, line: Turn) {
  <button
    class="line-card"
    aria-label="Line {position + 1} of the play"
    aria-pressed={position == studio.position}
    on.click={performance.choose_line(line.id)}
  >
    <svg class="squiggle" viewBox="-20 -20 840 370" aria-hidden="true">
      <path class="ink" d={path_of(points_of(line.speech))}/>
    </svg>
  </button>
}
