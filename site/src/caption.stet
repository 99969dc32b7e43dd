// The title, a line about what's happening, and a dial that shows the paddles falling into step.
import shading { direction }
import ./enter { EnterHint }
import ./input
import ./story { Story }

pub view Caption(story: Story) {
  <header>
    <svg viewBox="-12 -12 24 24" role="img" aria-label="How far each paddle is through its stroke">
      <circle class="track" class.full={not story.is_cooking()} r="9"/>
      for paddle_id, angle in story.strokes if story.is_cooking() key paddle_id {
        at = direction(angle) * 9
        <circle class="paddle" cx={F64(at.x)} cy={F64(at.y)} r="2.2"/>
      }
    </svg>
    <div>
      <h1>"Htamane Under the Full Moon"</h1>
      <p role="status">{story.stage.line}</p>
      <small>
        if not story.is_cooking() {
          "{story.people_served.with_commas()} of {story.people.with_commas()} served"
        } else if input.tool == :paddle {
          "Drag in a pan to lend a hand. Scroll or pinch to zoom."
        } else {
          "Draw a line across a pan. {story.sesame_left.with_commas()} seeds left."
        }
      </small>
      if story.has_ring { <small>"The ring in your pan marks your portion."</small> }
      if story.is_cooking() {
        <small class="keys">"Space puts a hand in the pan, or lifts it. The arrows move it."</small>
      }
      if not story.is_seating_open {
        <small>
          "Tap a leaf or its holder for a close look."
          <EnterHint/>
        </small>
        <small>
          "You can {if story.is_seated { "stand up" } else { "sit" }} once the pans are refilled."
        </small>
      }
    </div>
  </header>
}
