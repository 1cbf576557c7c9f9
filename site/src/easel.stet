// The side of the page where the face is drawn.
import icons { Icon }
import ./geometry { Dot, points_of }
import ./paper { Paper, path_of }
import ./stroke { Crayon }
import ./studio

const paper_size = 600.0

var crayon = Crayon.black
var draft: List<Dot> = []

pub view Easel() {
  <section class="act">
    <div class="bar">
      <h2><span class="step">"1"</span>"Draw a face"</h2>
      <button disabled={studio.face.strokes.is_empty()} on.click={studio.clear_face()}>
        <Icon name={icons.file}/>"Blank page"
      </button>
    </div>
    <div class="mount">
      <Paper
        id="face"
        role="group"
        aria-label="Paper for the face"
        width={paper_size}
        height={paper_size}
        draft={edit @draft}
        on.finish={studio.add_stroke(value, @crayon)}
      >
        if studio.face.strokes.is_empty() and @draft.is_empty() {
          <text class="prompt" x="300" y="305">"Draw any face you like!"</text>
        }
        for i, stroke in studio.face.strokes key i {
          <path
            class="ink stroke"
            data-part={studio.parts[i].name}
            stroke={stroke.crayon.color}
            d={path_of(points_of(stroke.line))}
          />
        }
        <path class="ink" stroke={@crayon.color} d={path_of(points_of(@draft))}/>
      </Paper>
    </div>
    <Crayons/>
  </section>
}

view Crayons() {
  <div class="bar" role="group" aria-label="Crayons">
    for choice in Crayon.all {
      <button
        class="crayon"
        aria-label="{choice.name} crayon"
        aria-pressed={@crayon == choice}
        style.background-color={choice.color}
        on.click={@crayon = choice}
      >
        if @crayon == choice { <Icon name={icons.pencil}/> }
      </button>
    }
  </div>
}
