// The buttons along the bottom of the window.
import icons { Icon }
import ./input

pub view Toolbar() {
  <nav aria-label="Controls">
    <div role="group" aria-label="What a drag in a pan does">
      <button aria-pressed={input.tool == :paddle} on.click={input.choose(:paddle)}>
        <Icon name={icons.hand}/>"Paddle"
      </button>
      <button aria-pressed={input.tool == :sesame} on.click={input.choose(:sesame)}>
        <Icon name={icons.grip}/>"Sesame"
      </button>
    </div>
  </nav>
}
