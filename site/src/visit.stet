// A visitor at the festival. This file takes their requests and passes the time. Each thing that
// they can do is a part in visit/, with its tests beside it.
import shading { Camera2d, Vec2 }
import ./camera { Camera, Viewport, whole_yard }
import ./close_up { CloseUp }
import ./crowd
import ./diners { LeafId }
import ./festival { Festival }
import ./picking
import ./shapes
import ./tour
import ./yard

part visit/close_look, visit/flight, visit/fresh_pans, visit/hand, visit/seat
part visit/touring, visit/watched_pan

pub type Tool = paddle | sesame

// What the page passes on. Its places run from (0, 0) to (1, 1) across the window, and its times
// are in milliseconds.
pub type Request =
  | press(at: Vec2, tool: Tool)
  | point(at: Vec2)
  | release
  | toggle_touch(tool: Tool)
  | nudge_touch(direction: Vec2)
  | drag_view(from: Vec2, to: Vec2, scale: F32)
  | toggle_tour
  | show_yard
  | show_next_pan
  | sit
  | stand
  | tap(at: Vec2)
  | open_nearest
  | close
  | fresh_pans(time: F64)

// A longer step would carry grains across the eddies, where they should go around them.
const longest_step = 0.05

pub type Visit {
  pub readonly festival: Festival,
  pub readonly close_up: CloseUp? = none,
  pub viewport: Viewport,
  flight: Flight,
  hand: HandState = :away,
  waits: Waits = Waits {},
  fresh_pans: Presses = Presses {},
}
  claim if @hand is :in_pan(touch) { touch.team < @festival.hearths.size }
  // A hand holds the view still, so the keys never leave one where there's nothing to work on.
  claim if @hand is :in_pan(touch) and touch.device == :keys { @festival.is_cooking(touch.team) }
  // No close-up outlasts the refill.
  claim if @close_up is some(seen) {
    seen.leaf.team < @festival.hearths.size and not @festival.is_cooking(seen.leaf.team)
  }

pub fn Visit.new(take festival: Festival, viewport: Viewport) -> Visit {
  Visit { festival, viewport, flight: Flight.from(whole_yard(viewport)) }
}

pub fn Visit.handle(edit self, request: Request) {
  // No hand goes into a cut pan, so one that's there has been held since before the cut.
  claim if @hand is :in_pan(touch) and not @festival.is_cooking(touch.team) {
    request is not :press(_, _) and old @hand is :in_pan(before) and before.team == touch.team
  }

  // Only a press counts as a pointer's, so the keys' hand can't pass for one at the cut.
  claim if @hand is :in_pan(touch) and touch.device == :pointer {
    request is :press(_, _) or (old @hand is :in_pan(before) and before.device == :pointer)
  }

  // Nothing that a visitor asks for moves or removes a guest, and sitting and looking change no pan
  // and no team.
  claim @festival.crowd.has_guests_of(old @festival.crowd)
  claim if request is not :sit | :stand { identical(@festival.crowd, old @festival.crowd) }
  claim if request is :sit | :stand | :tap(_) | :open_nearest | :close {
    identical(@festival.hearths, old @festival.hearths)
  }

  // Only "Fresh pans" asks for a batch, and presses less than a second apart count as one.
  claim @festival.is_hurried
    == (old @festival.is_hurried
      or (request is :fresh_pans(time)
        and not (old @fresh_pans.last is some(last) and time - last < 1000.0)))

  // That press does nothing else: not to the crowd, a pan, the view, the tour or a hand.
  claim if request is :fresh_pans(time) {
    identical(@festival.crowd, old @festival.crowd)
      and identical(@festival.hearths, old @festival.hearths)
      and identical(self, Visit {
        ..old self,
        festival: @festival,
        fresh_pans: Presses { last: time },
      })
  } else {
    identical(@fresh_pans, old @fresh_pans)
  }

  match request {
    :press(at, tool) => @press(@place_under(at), tool, :pointer)
    :point(at) => @move_touch(@place_under(at))
    :release => @release()
    :toggle_touch(tool) => @toggle_touch(tool)
    :nudge_touch(direction) => @nudge_touch(direction)
    :drag_view(from, to, scale) => @drag_view(from, to, scale)
    :toggle_tour => @head_for(if @is_touring() { :nothing } else { :tour })
    :show_yard => {
      @close_up = none
      @head_for(:yard)
    }
    :show_next_pan => @head_for(:pan((@flight.team_at_middle() + 1) % yard.pans.size))
    :sit => @sit()
    :stand => @festival.stand()
    :tap(at) => await @tap(@place_under(at))
    :open_nearest => await @open(picking.nearest(@festival, @flight.camera.center))
    :close => @close_up = none
    :fresh_pans(time) => if @fresh_pans.add(time) { @festival.hurry() }
  }
}

pub fn Visit.pass_time(edit self, seconds: F64) {
  steps = (seconds / longest_step).ceil().to_int_clamped(0, 9)
  for _ in 0..steps { await @step(F32(seconds) / F32(steps)) }
}

fn Visit.step(edit self, seconds: F32) {
  // Time alone asks for no fresh pans, and those that come move nobody and take no seat.
  claim if @festival.is_hurried { old @festival.is_hurried }
  claim identical(@festival.crowd, old @festival.crowd)

  had_leaf = @festival.leaf_in_hand() is not none
  @festival.step(seconds)
  if @close_up is some(seen) and @festival.is_cooking(seen.leaf.team) { @close_up = none }
  if not had_leaf { await @open(@festival.leaf_in_hand()) }
  @move_camera(seconds)
}
