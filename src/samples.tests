// Riddles with known answers, for the tests of the words and the pictures.
import time { Date }
import ./calendar { Week }
import ./jugs { Conditions, Setup }
import ./riddle { Kind, Riddle }

pub fn find(sizes: List<Int>, conditions: Conditions, kind: Kind, target: Int) -> Riddle {
  riddles = riddle.all_for(Setup { sizes, conditions }, kind)
  riddles.first_where(found => found.target == target) else panic("there's no such riddle")
}

pub fn posed(sizes: List<Int>, conditions: Conditions, target: Int) -> Riddle {
  riddle.pose(Setup { sizes, conditions }, target)
}

pub fn shortcut() -> Riddle { find([20, 11, 8], :drain_only, :surprising, 16) }

pub fn near_miss() -> Riddle { find([12, 9, 7], :sealed, :impossible, 6) }

pub fn all_even() -> Riddle { find([10, 6, 4], :tap_and_drain, :impossible, 1) }

pub fn week_of(riddle: Riddle) -> Week {
  Week { year: 2027, number: 1, monday: Date { year: 2027, month: 1, day: 4 }, riddle }
}

// Returns the height of the water in each jug that a picture draws, in order.
pub fn water_heights(picture: Str) -> List<Int> {
  picture.split_text(`class="water"`).list()[1..].map(element => attribute(element, "height"))
}

// Returns the first attribute that has this name, as a whole number.
pub fn attribute(element: Str, name: Str) -> Int {
  (_, some(rest)) = element.cut_text(" {name}=\"") else panic("the element has that attribute")
  rest.cut('"').0.to_int() else panic("it's a whole number")
}
