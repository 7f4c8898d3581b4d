// Riddles with known answers, for the tests of the words and the pictures.
import ./jugs { Conditions, Setup }
import ./riddle { Kind, Riddle }

pub fn find(sizes: List<Int>, conditions: Conditions, kind: Kind, target: Int) -> Riddle {
  riddles = riddle.all_for(Setup { sizes, conditions }, kind)
  riddles.first_where(found => found.target == target) else panic("there's no such riddle")
}

pub fn shortcut() -> Riddle { find([20, 11, 8], :drain_only, :surprising, 16) }

pub fn near_miss() -> Riddle { find([12, 9, 7], :sealed, :impossible, 6) }

pub fn all_even() -> Riddle { find([10, 6, 4], :tap_and_drain, :impossible, 1) }
