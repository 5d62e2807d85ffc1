# Notes

## Open questions
None.

## Rules that must always hold
README.md explains the words, and gives the known limits.

1. **The files still join.** Within a group, equal values get the same stand-in: in every file, in every month, and after any crash.
2. **Two people never become one.** Within a group, different values never share a stand-in. Different whole numbers, written the same way without needless zeros or signs, get new stand-ins that are different numbers.
3. **Nothing real gets through.** A replaced value has the shape of the real one but isn't it, unless it's a placeholder or has nothing to replace. A column with no declared treatment stops the run.
4. **A customer's dates all move, and stay the same distance apart.** A date is never nobody's while one of its owners in its row leads to a customer.
5. **No output uses a substitution that a crash could lose.**
6. **The developers get a whole set or none of it.**
7. **The substitution table stays private,** and never enters the delivery folder.
8. **No run changes whose an order is,** unless it has `--accept-new-owners`.
9. **A refused run changes nothing in any later set.**
10. **Stand-ins pass the client's own checks.** A delivered cell of a group is a placeholder, falls under a pattern, or has valid check digits exactly if the real cell did.
11. **A group's declarations only grow, and saved stand-ins never change.** A plan that has the group is refused if it drops one, adds one that a saved stand-in breaks, or makes a saved value a placeholder.
12. **With `--keep-weekdays`, a moved date falls on the same day of the week as the real one.** A run that can't keep both this and rule 4 is refused.
13. **No shift is printed or delivered,** with that option or without it.
14. **No column of a plan is ignored while a heading is missing,** unless it's empty.

## Other rules

### Exports and their files
- An export's files are UTF-8, with headers, and are separated by commas, semicolons, tabs or bars. Anything in its folder that isn't a regular file, is known to be still being written, or has no header stops the run.
- An export may lack files of the plan, so a file that was never uploaded, or arrives during the run, isn't noticed. A stalled upload may go unnoticed too, if the file is another user's or on a network disk.
- Spaces around a column's name are ignored. Two columns that then both have an owner's name stop the run.
- A converted file keeps its first line's ending, its byte-order mark, and the difference between an empty cell and `""`. Needless quotes are dropped. A file with several columns keeps its separator and loses its blank lines, but with one column they're rows.
- Messages name the file, the line and the column, and quote no cell except a header's. A first row counts as a header only if the plan has one of its columns.

### Plans
- A plan may leave out headings that it doesn't need, or have others for remarks, but not both. A column with nothing but spaces in it, heading included, doesn't count. Spaces and tabs around a heading are ignored, but a line break makes it another heading.
- Declarations, marks and owners count for the whole plan, even for files that the export lacks. They're checked against the vault for any set that isn't `already delivered`, even a resumed one.
- The vault remembers which group owns which. A later plan can't change that, or give an owner to a group whose values have been taken for customers, even if they had no dates. It has to repeat only a direct owner, and only where both groups' `file` is the same text, so `*` and `orders.csv` are two.
- The order of a group's placeholders and patterns, their repeats, and which columns declare them make no difference.
- A pattern's length is counted in Unicode code points. An empty pattern, as in `C-*|`, is refused, and an empty placeholder is ignored.

### Stand-ins
- Values are compared exactly, so `Ann`, `ANN` and `Ann ` are three values, and `NULL` is a value like any other unless it's a placeholder.
- A value with nothing to replace, such as an empty cell or `-`, stays as it is. It's saved like any other, so it can't become a placeholder later.
- A stand-in may be someone else's real value, since ids such as 1 to 9999 leave no choice. One that isn't yet known to be real is preferred.
- Letters outside ASCII stay in their script if it's a common one, and otherwise become accented Latin letters. But letters that several scripts share become geometric symbols, as emoji and other symbols outside ASCII do.
- A group that mixes `hex` with another treatment stops the run if a `hex` cell already has a stand-in that isn't hex, or if very short stand-ins run out.
- In an IBAN, only U+0020 counts as a space, and only ASCII as the country's capitals and the digit after them.
- A number neither gains nor loses a leading zero. After any `-` or `+`, a number starts with two digits, or is whole with a comma, point, space, `'` or `’` between its groups of three, as `0.125` is. Spaces around it are ignored, and tabs and no-break, thin and wide spaces count as spaces.
  - That's judged on the whole value, so under `C-*`, `C-1001` may become `C-0942`. And a `*` has to cover more than a zero or an IBAN's country that stays, so `07` doesn't fall under `*7`, and may become `03`.
  - A sign and one digit gets a digit from 1 to 9, even if it's `-0` or `+0`. No new value gets `-4` if an older vault has the stand-in `-04` for `-12`. If either leaves a value no stand-in, the run is refused. With `-0` and just eight others that depends on the draw, so another try may pass.

### Dates and owners
- A date cell has to be empty, a declared placeholder, or a date in the years 2 to 9998. So an undeclared 9999-12-31 stops the run.
- Rule 10 covers only replaced columns. A moved date may land on a placeholder that's within a year of it, and then looks like no date.
- A shift, a customer's or nobody's, is drawn by the first run that has a date that needs it. But a vault that was used before `--keep-weekdays` existed has one for nobody, and for every customer who was named as an owner then.
- An empty cell never takes an order's owner away.
- A row's cells disagree if they lead to two customers, even two with the same shift. So does a guest's order beside an address that a customer also has, if the plan gives addresses an owner.
- A date stops the run if no export so far gives its order an owner or leaves it as nobody's, even if a cell further up its row names a customer. A refused export adds nothing to the table, so if two exports each need an order from the other, convert them as one, or their orders first.

### Stopped and delivered sets
- What a stopped run saved stands, whether it's a stand-in, an owner, a shift or a declaration. So correcting an owner in a stopped set needs `--accept-new-owners`, and adding `--keep-weekdays` to one is usually refused, since its saved shifts aren't whole weeks.
  - A run that exits with 1 after it has saved the table is stopped, not refused. That happens only if a file of the export or the staging folder changes under it, or the last rename finds the name taken or another mount.
  - A stopped set is read and written anew if its plan or any of its files has changed, `--keep-weekdays` is added, another set has been begun meanwhile, or a version with older rules began it.
- The delivery folder has to exist, and nothing in it is ever replaced. Repeating a finished run succeeds if the set is as it was delivered, and delivers it again if it's gone, by today's rules.
- A set that was begun with `--keep-weekdays` can be resumed or repeated without it. One that's in the delivery folder, and was made without it, is refused with it.

### Folders and the vault
- The export, vault and delivery folders can't be inside one another. Links are resolved for that check, but a folder that's mounted in two places counts as two.
- A `--staging` folder that's open to others gets a warning, and is used. They can then see a set early, or change it as it's delivered.
- Delivered files follow the umask, and don't inherit the delivery folder's group or ACL.
- Every command stops if it can't turn core dumps off.
- A vault serves one command at a time, and refuses a second at once.
- Older vaults open, as src/older_vaults.stet says. Once this version has written to a vault, the versions listed there call it damaged.
- A table that's older than a set in the vault's `sets` file is refused. Removing that file accepts it, though new sets then won't fully join those that it missed.
