# Reviews

## 2027-01-07, at 2324477
**No bug was found.** The cases under "For the owner to decide" keep the written rules, but could hurt a user.

### What was tried
- test/audit.py on 24 more calendars, with random years and seeds. Fifteen had 18 to 50 random kept riddles, with two to four jugs. Six pictures were looked at in a browser.
- `--easy-first` against a separate sort, for 2027 to 2126. No solvable riddle in the first four weeks took more than 7 moves.
- Twelve books, filled year by year until they ran out. Each lasted 10 or 11 years. Six were printed again, and no jugs or answer came twice. Each week of 2027 was also rejected in turn, and only that week changed.
- Books with a byte-order mark, CR LF, UTF-16, stray bytes, odd numbers and repeated lines. Books that were cut short, piped in, linked, or inside the `--out` folder.
- The edges of each option, odd folder names, pictures that are links to the book, and four runs saving to one folder at once.

### For the owner to decide
Those that give no warning come first.

1. **One week's answer can still solve another,** since only printed answers are compared. In `2041 --answers`, week 24 is 20 from 21, 13 and 3, and week 25 is 20 from 24, 13 and 3. Both have a tap and take 7 moves. They print different answers, but week 24's works move for move in week 25. In 12 of the years from 2027 to 2126, one week's printed answer is also a shortest one for a later week, scaled or not. Should any shared shortest answer count as a repeat?
2. **A riddle can vanish into a comment.** Let a book be 2027's list and then `# 2028`, with no newline at the end, and run README.md's `2028 --book book.txt --list >> book.txt`. That line becomes `# 20282028-W01 23 from 24 22 16 9 sealed`. The next run gives week 1 `18 from 21 15 10 8 sealed`, and exits with 0. Should a book's last line have to end in a newline? That would also catch a book that's cut off in `tap+drain`, just after `tap`, which is now read as another riddle.
3. **A whole book can be ignored.** If its lines end in CR alone and the first is a comment, it's all one comment. With `# Our book` and the list of `2027 --seed 5`, `2027 --book book.txt --list` prints the calendar for no book, and exits with 0. Without the comment, such a book is refused. Should it be refused with one too?
4. **`--easy-first` can't make a replaced week gentle,** since kept weeks don't move (the open question in NOTES.md). Save `2027 --easy-first --list` as the book, reject week 4, and run it again with the option. Week 4 goes from 5 moves to 9. Also, impossible riddles stay put, so 17 of the years from 2027 to 2126 have one in weeks 2 to 4.
5. **"The obvious routine never gets there" can stand beside the obvious answer.** For `2027-W01 2 from 5 3 tap`, the answer is to fill the 5 and pour it into the 3. Two jugs have no routine unless there's both a tap and a drain, as NOTES.md says and one of the given cases expects. A reader may take it for a mistake.
6. **"No new riddle is left" can be untrue,** where a set of jugs' best targets tie. Keep 2027's list but for week 4. Reject `17 from 19 7 3 tap`, and every other set of three jugs except 22, 7 and 3 (each with its smallest size as the target, and `tap`). Seed 3 gives week 4 `20 from 22 7 3 tap`, but seeds 0, 1, 2, 4 and 5 exit with 1. Should the message suggest another seed?
7. **A linked book is refused if the link is inside the `--out` folder.** With `book.txt` a symbolic link to `../b.txt`, `2027 --book book.txt --out out` works. With `--out .` it exits with 2, saying "access is denied" and to edit package.stet, which is no help to an editor. That's the toolchain's guard on links, and nothing is lost.
