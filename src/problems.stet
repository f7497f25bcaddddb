// Why a call was refused. A call that's refused changes nothing.
pub type Problem =
  | unknown_object(Int)
  | unknown_activity(Int)
  | unknown_resident(Int)
  | unknown_step(Int)
  | wrong_travel_count(Int)  // This holds the number of travel times that were needed.
  | no_steps
  | step_takes_no_time(Int)  // This holds the step's position, from 0.
  | too_many_points
  | not_utf8
  | no_people
  | shared_chore
  | places_held(Int)  // This holds the number of places that residents hold at the object.

Problem is Shown {
  fn text(self) -> Text {
    match self {
      :unknown_object(id) => "there's no object {id}"
      :unknown_activity(id) => "there's no activity {id}"
      :unknown_resident(id) => "there's no resident {id}"
      :unknown_step(step) => "the activity has no step {step}"
      :wrong_travel_count(count) => "expected {count.with_noun("travel time", "travel times")}"
      :no_steps => "an activity needs at least one step"
      :step_takes_no_time(step) => "step {step} has to take at least a second"
      :too_many_points => "a need can't be over 1000 points"
      :not_utf8 => "text has to be UTF-8"
      :no_people => "an activity needs at least one person"
      :shared_chore => "a chore can only be for one person"
      :places_held(count) => "residents still hold {count.with_noun("place", "places")} there"
    }
  }
}
