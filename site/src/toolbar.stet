// The buttons along the bottom of the window.
import icons { Icon }
import ./input
import ./sound
import ./story { Story }

pub view Toolbar(story: Story, is_touring: Bool, on.new_crowd) {
  <nav aria-label="Controls">
    <div role="group" aria-label="What a drag in a pan does">
      <button aria-pressed={input.tool == :paddle} on.click={input.choose(:paddle)}>
        <Icon name={icons.hand}/>"Paddle"
      </button>
      <button aria-pressed={input.tool == :sesame} on.click={input.choose(:sesame)}>
        <Icon name={icons.grip}/>"Sesame"
      </button>
    </div>
    <div>
      <button
        class="seat"
        disabled={not story.is_seating_open}
        on.click={input.ask(if story.is_seated { :stand } else { :sit })}
      >
        <Icon name={icons.user_round}/>
        if story.is_seated { "Stand up" } else { "Take a seat" }
      </button>
    </div>
    <div role="group" aria-label="View" class="terse">
      <button aria-pressed={is_touring} on.click={input.ask(:toggle_tour)}>
        <Icon name={icons.video}/><span>"Tour"</span>
      </button>
      <button on.click={input.ask(:show_yard)}>
        <Icon name={icons.maximize}/><span>"Whole yard"</span>
      </button>
      <button on.click={input.ask(:show_next_pan)}>
        <Icon name={icons.flame}/><span>"Next pan"</span>
      </button>
    </div>
    <div role="group" aria-label="Festival" class="terse">
      <button on.click={input.ask(:fresh_pans(event.time_stamp))}>
        <Icon name={icons.cooking_pot}/><span>"Fresh pans"</span>
      </button>
      <button aria-pressed={sound.is_on} on.click={sound.toggle()}>
        <Icon name={icons.volume_2}/><span>"Sound"</span>
      </button>
      <button on.click={on.new_crowd()}>
        <Icon name={icons.moon}/><span>"Another night"</span>
      </button>
    </div>
  </nav>
}
