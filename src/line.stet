// One line of a list or a book, such as "2027-W01 22 from 24 18 7 drain".
import ./jugs { Conditions, Setup }
import ./week_name { WeekName }

// A rejected riddle has no week.
pub data Line { week: WeekName?, setup: Setup, target: Int }

table word_for(conditions: Conditions) -> Str {
  :tap_and_drain => "tap+drain"
  :tap_only      => "tap"
  :drain_only    => "drain"
  :sealed        => "sealed"
}

pub fn Line.text(self) -> Text {
  week = if @week is some(name) { name.text() } else { "rejected" }
  sizes = @setup.sizes.map(size => "{size}").join(" ")
  "{week} {@target} from {sizes} {word_for(@setup.conditions)}"
}
