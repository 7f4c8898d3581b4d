# Reviews
Each describes the program as it then was. Cases 2, 3, 5 and 8 have since been mended, and so has the failed save in 12. The owner has settled case 4's question: `--easy-first` never moves a kept week.

## 2027-01-07, at 2324477
**No bug was found.** The cases under "For the owner to decide" keep the written rules, but could hurt a user.

### What was tried
- test/audit.py on 24 more calendars, with random years and seeds. Fifteen had 18 to 50 random kept riddles, with two to four jugs. Six pictures were looked at in a browser.
- `--easy-first` against a separate sort, for 2027 to 2126. No solvable riddle in the first four weeks took more than 7 moves.
- Twelve books, filled year by year until they ran out. Each lasted 10 or 11 years. Six were printed again, and no jugs or answer came twice. Each week of 2027 was also rejected in turn, and only that week changed.
- Books with a byte-order mark, CR LF, UTF-16, stray bytes, odd numbers and repeated lines. Books that were cut short, piped in, linked, or inside the `--out` folder.
- The edges of each option, odd folder names, pictures that are links to the book, and four runs saving to one folder at once.

### For the owner to decide
Those that give no warning come first.

1. **One week's answer can still solve another,** since only printed answers are compared. In `2041 --answers`, week 24 is 20 from 21, 13 and 3, and week 25 is 20 from 24, 13 and 3. Both have a tap and take 7 moves. They print different answers, but week 24's works move for move in week 25. In 12 of the years from 2027 to 2126, one week's printed answer is also a shortest one for a later week, scaled or not. Should any shared shortest answer count as a repeat?
2. **A riddle can vanish into a comment.** Let a book be 2027's list and then `# 2028`, with no newline at the end, and run README.md's `2028 --book book.txt --list >> book.txt`. That line becomes `# 20282028-W01 23 from 24 22 16 9 sealed`. The next run gives week 1 `18 from 21 15 10 8 sealed`, and exits with 0. Should a book's last line have to end in a newline? That would also catch a book that's cut off in `tap+drain`, just after `tap`, which is now read as another riddle.
3. **A whole book can be ignored.** If its lines end in CR alone and the first is a comment, it's all one comment. With `# Our book` and the list of `2027 --seed 5`, `2027 --book book.txt --list` prints the calendar for no book, and exits with 0. Without the comment, such a book is refused. Should it be refused with one too?
4. **`--easy-first` can't make a replaced week gentle,** since kept weeks don't move (the open question in NOTES.md). Save `2027 --easy-first --list` as the book, reject week 4, and run it again with the option. Week 4 goes from 5 moves to 9. Also, impossible riddles stay put, so 17 of the years from 2027 to 2126 have one in weeks 2 to 4.
5. **"The obvious routine never gets there" can stand beside the obvious answer.** For `2027-W01 2 from 5 3 tap`, the answer is to fill the 5 and pour it into the 3. Two jugs have no routine unless there's both a tap and a drain, as NOTES.md says and one of the given cases expects. A reader may take it for a mistake.
6. **"No new riddle is left" can be untrue,** where a set of jugs' best targets tie. Keep 2027's list but for week 4. Reject `17 from 19 7 3 tap`, and every other set of three jugs except 22, 7 and 3 (each with its smallest size as the target, and `tap`). Seed 3 gives week 4 `20 from 22 7 3 tap`, but seeds 0, 1, 2, 4 and 5 exit with 1. Should the message suggest another seed?
7. **A linked book is refused if the link is inside the `--out` folder.** With `book.txt` a symbolic link to `../b.txt`, `2027 --book book.txt --out out` works. With `--out .` it exits with 2, saying "access is denied" and to edit package.stet, which is no help to an editor. That's the toolchain's guard on links, and nothing is lost.

## 2027-01-07, a second review, at 5e7668f
**No bug was found.** This one looked where the first didn't, and numbers its cases on from that one's.

### What was tried
- test/audit.py on 30,095 kept riddles, with their pictures. That's every riddle with two jugs and, for every three jugs under each of the conditions, the longest answer, the longest routine and an impossible target if there's one. Six pictures, mostly at the limits, were looked at in a browser.
- The weeks and dates of every year from 1 to 9999, against Python's. The 21 given cases. Another time zone, locale and terminal width, and a single core.
- The 4,817 solvable riddles of 2027 to 2126, for a routine that beats "at best" by changing its order midway. None does. No two of 136 calendars, with neighboring years and small and extreme seeds, shared more than 12 riddles.
- Rejecting one week 120 times in a row, for each of eight weeks, four of them impossible. It always got new jugs, kept its conditions and its kind, and left the other weeks alone.
- Four books kept for 30 years, by taking out the oldest year whenever they ran out, as README.md says. They went on holding ten years or more. A book of 100 years' lists took under 3 seconds, and one of 100 lines with four large jugs and a tap took 12.
- Saves that fail partway, saves over an older calendar, closed output, repeated options, and books that both keep and reject a riddle.

### For the owner to decide
These keep the written rules, but could hurt a user. Only the failed save in 12 gives a warning.

8. **A second `--book` silently replaces the first.** Save 2027's list as `2027.txt`, and `rejected 4 from 8 5 3 sealed` as `rejected.txt`. Then `2028 --book 2027.txt --book rejected.txt --list` exits with 0, and repeats five of 2027's riddles, such as `22 from 24 17 11 drain`. With the two files joined, it repeats none. The first file needn't even exist. Should a second `--book` be refused, or both be read?
9. **Two weeks can print the same pours for the same target.** In `2042 --answers`, week 3 is `21 from 23 16 11 drain`, and week 40 is `21 from 24 16 11 drain`. Their seven instructions match word for word, but for 23 and 24. The extra liter changes the amounts, so unlike in case 1, comparing every shortest answer by today's rule wouldn't match these two. Of the years from 2027 to 2126, 21 have a pair that differs like this in its largest jug. Should the same pours count as the same answer?
10. **Keeping a riddle changes the weeks that aren't kept yet,** even if it's the one that was just shown. With only `2027 --week 1 --list` as the book, all the other 51 weeks change. Or save 2027's whole list, and reject weeks 7 and 20. Week 20 gets `7 from 16 15 12 tap+drain`. Add week 7 to the book as README.md shows, and week 20 becomes `18 from 22 17 15 tap+drain`. So an editor who approves both, and adds them one at a time, keeps a riddle that they never saw. Should README.md say to add them all from one run?
11. **A rejected riddle is still printed if another line keeps it,** as the book's ticket asks. That's easy to do by accident. Save 2027's list, and run `2027 --book book.txt --list >> book.txt`, which doubles each line. Write `rejected` over the first `2027-W07` by hand, and week 7 is still `17 from 24 14 11 drain`, with exit 0. Should there be a warning?
12. **A folder can end up with parts of two calendars.** After `2027 --out out`, `2027 --easy-first --week 1 --out out` leaves the same riddle in weeks 1 and 15. And when `2027 --seed 5 --out out` was stopped by a limit on file size, as it might be by a full disk, week 1's riddle asked for 18 liters while its key answered the old one, for 22. That run exits with 1 and names the key, but doesn't say that other pictures were already replaced. Should it?
