// Puts a year's riddles in order, so that they get harder as it goes on.
import ./book { Book }
import ./jugs { Conditions }
import ./riddle { Riddle }

// The riddles are those of the book's year, starting with week 1.
pub fn easy_first(riddles: [Riddle], book: Book) -> List<Riddle> {
  sources(riddles, book).map(from => riddles[from])
}

// Returns, for each week's position, the position that its new riddle comes from.
fn sources(riddles: [Riddle], book: Book) -> List<Int> {
  positions = List.filled_by(riddles.size, at => at)
  var from = copy positions
  for conditions in Conditions.all {
    traders = positions.filter(at => {
      riddles[at].setup.conditions == conditions
        and not riddles[at].is_impossible()
        and book.kept(at + 1) is none
    })

    // The sort is stable, so riddles that tie stay in order.
    by_length = traders.sorted_by(at => move_count(riddles[at]))
    for rank, at in traders { from[at] = by_length[rank] }
  }

  from
}

fn move_count(solvable: Riddle) -> Int {
  :solved(solution) = solvable.answer else panic("impossible riddles aren't put in order")
  solution.moves.size
}
