import random
import ./plan { Planner }

fn room_in(text: Str) -> Size { Planner(Passage.read(text), random.new(1)).capacity() }

test "room is counted beside the starred terms" {
  expect room_in("[*water]. [water vapor]. [water cycle]. [ice].") == 2

  // The terms that "ice" rules out don't count against "rain gauge" or "rain cloud".
  ruled_out = "[ice cap | rain gauge | rain cloud]. [ice age | rain gauge | rain cloud]."
  expect room_in("[*ice]. [gauge | cloud]. [rain gauge]. [rain cloud]. {ruled_out}") == 3
}

test "a starred term goes where it leaves room for a term that has only one blank" {
  (a, b) = ("[*sea ice] cap, [ice cap]", "[sea ice] age, [ice age]")
  expect room_in("{a}\n\n{b}\n\n{each("[ice cap]", "[ice age]")}") == 3
}
