// What the page says about the festival.
import ./festival { Festival }
import ./hearth { Hearth }
import ./recipe
import ./rhythm { paddle_count }
import ./serving { offering }

pub table Stage | line: Str {
  loose         | "The rice is loose, and each paddle goes its own way."
  stiffening    | "The rice stiffens. Every push drags on the other paddles."
  heaving       | "They heave as one, and the crowd takes up the beat."
  offering      | "The first portion is carried to the pagoda."
  sharing       | "The rest goes from hand to hand, the farthest first."
  feasting      | "Everyone has some. Soon the pans will be filled again."
  hurrying      | "Fresh pans are coming, once everyone has had some."
}

// `strokes` has the angle that each of the watched team's paddles has reached. The people are those
// of the whole yard, cooks and visitor included.
pub data Story {
  stage: Stage,
  strokes: List<F32>,
  sesame_left: Int,
  people: Int,
  people_served: Int,
  is_seated: Bool,
  is_seating_open: Bool,
  has_ring: Bool,
}

pub fn Story.of(festival: Festival, team: Size) -> Story {
  hearth = festival.hearths[team]
  Story {
    stage: stage_of(hearth, festival),
    strokes: List.filled_by(paddle_count, paddle_id => hearth.paddles.stroke_angle(paddle_id)),
    sesame_left: hearth.sesame_left,
    people: festival.crowd.guests.size + festival.hearths.sum(other => other.outfits.size),
    people_served: festival.hearths.sum(people_served_by),
    is_seated: festival.crowd.visitor() is not none,
    is_seating_open: festival.is_seating_open(),
    has_ring: festival.visitors_ring() is not none,
  }
}

pub fn Story.is_cooking(self) -> Bool { @stage is :loose | :stiffening | :heaving }

fn stage_of(hearth: Hearth, festival: Festival) -> Stage {
  // It's this batch's rice that's told of, and that doesn't stiffen in its first 8 seconds.
  claim if hearth.time <= 8 { result != :stiffening }

  if festival.is_hurried { return :hurrying }
  if festival.feasting > 0 { return :feasting }
  if hearth.meal is some(meal) {
    return if meal.has_arrived(offering) { :sharing } else { :offering }
  }

  if hearth.is_in_rhythm() { return :heaving }
  if recipe.stiffness(hearth.time) > 0.2 { :stiffening } else { :loose }
}

fn people_served_by(hearth: Hearth) -> Int {
  meal = hearth.meal else return 0
  meal.serving.places[offering + 1..].count(place => place == :delivered)
}
