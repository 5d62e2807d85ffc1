# Notes

## Open questions
None.

## Rules that must always hold
1. **The files still join.** Within a group, equal values get the same stand-in: in every file, in every month, and after any crash.
2. **Two people never become one.** Within a group, different values never share a stand-in. Different whole numbers, written the same way without needless zeros or signs, get new stand-ins that are different numbers.
3. **Nothing real gets through.** A replaced value has the shape of the real one but isn't it, unless it's a placeholder or has nothing to replace. A column with no declared treatment stops the run.
4. **A customer's dates all move, and stay the same distance apart.** A date is never nobody's while one of its owners in its row leads to a customer.
5. **No output uses a substitution that a crash could lose.**
6. **The developers get a whole set or none of it.**
7. **The substitution table stays private,** and never enters the delivery folder.
8. **No run changes whose an order is,** unless it has `--accept-new-owners`.
9. **A refused run changes nothing in any later set.**
10. **Stand-ins pass the client's own checks.** A delivered cell of a group is a placeholder, falls under a pattern, or has valid check digits exactly if the real cell did.
11. **A group's declarations only grow, and saved stand-ins never change.** A plan that has the group is refused if it drops one, adds one that a saved stand-in breaks, or makes a saved value a placeholder.
12. **With `--keep-weekdays`, a moved date falls on the same day of the week as the real one.** A run that can't keep both this and rule 4 is refused.
13. **No shift is printed or delivered,** with that option or without it.
14. **No column of a plan is ignored while a heading is missing,** unless it's empty.

## Other rules
- An export is one folder of UTF-8 CSV files with headers, separated by commas, semicolons, tabs or bars.
- An export may lack files of the plan, so a file that was never uploaded, or arrives during the run, isn't noticed. A stalled upload may go unnoticed too, if the file is another user's or on a network disk.
- Values are compared exactly, so `Ann`, `ANN` and `Ann ` are three values, and `NULL` in a replaced column is a value like any other, unless it's a placeholder of the group.
- A value with nothing to replace, such as an empty cell or `-`, stays as it is.
- A value that starts with two digits, or with `-` or `+` and then two, neither gains nor loses a leading zero. Nor does a whole number with a comma, point, space or apostrophe (`'` or `’`) between its groups of three digits, so `0.125` keeps its zero too.
- The rules on zeros and signs ignore spaces around a value. For them, tabs and no-break, thin and wide spaces count as spaces.
- A value that's just a sign and a digit gets a digit from 1 to 9, even if it's `-0` or `+0`. If that, or an older vault, leaves a value no stand-in, the run is refused. With `-0` and just eight others that depends on the draw, so another try may pass.
- Saved stand-ins stay, even the `-04` that an older version may have given to `-12`. No new value then gets `-4`, so new ids -1 to -9 are one stand-in short, and are refused.
- The rules on zeros look at the whole value, and not at what a `*` covers. So under `C-*`, `C-1001` may become `C-0942`.
- A leading zero that stays isn't a character that the treatment replaces, and nor is an IBAN's country. So `07` doesn't fall under `*7`, and may become `03`.
- A pattern's length is counted in Unicode code points. An empty pattern, as in `C-*|`, is refused, and an empty placeholder is ignored.
- The order of a group's placeholders and patterns, their repeats, and which columns declare them make no difference.
- A value with nothing to replace, such as `-`, is saved like any other, so it can't become a placeholder later.
- The vault remembers the declarations of every group in the plan, even one that the export lacks. A set that's `already delivered` isn't compared with them, but one that's delivered again is.
- In an IBAN, only U+0020 counts as a space, and only ASCII as the country's capitals and the digit after them.
- A stand-in may be someone else's real value, since ids such as 1 to 9999 leave no choice. One that isn't yet known to be real is preferred.
- Letters outside ASCII stay in their script if it's a common one, and otherwise become accented Latin letters. Letters that several scripts share, emoji and other symbols become geometric symbols.
- A group that mixes `hex` with another treatment stops the run if a `hex` cell already has a stand-in that isn't hex, or if very short stand-ins run out.
- A date cell has to be empty, a declared placeholder, or a date in the years 2 to 9998. So an undeclared 9999-12-31 stops the run.
- Rule 10 covers only replaced columns. A moved date may land on a placeholder that's within a year of it, and then looks like no date.
- A shift, a customer's or nobody's, is drawn by the first run that has a date that needs it. Older versions drew one for every customer who was named as an owner, and nobody's counts as drawn in any vault where they saved a run.
- `--keep-weekdays` is refused if a date's saved shift isn't whole weeks. So a client who was converted without it will in practice need a new vault.
- Rule 4 covers the dates that are nobody's. They keep their one shift, and are refused in the same way, even for a new guest.
- With `--keep-weekdays`, a set that was stopped without it is usually refused, since the shifts that it saved stand. One that was delivered without it is always refused. A set that was begun with it can be resumed or repeated without.
- An empty cell never takes an order's owner away.
- A row's cells disagree if they lead to two customers, even two with the same shift. So does a guest's order beside an address that a customer also has, if the plan gives addresses an owner.
- An owner, a shift or a declaration counts from when the table is saved, even if that run is then stopped. So correcting an owner in a stopped set needs `--accept-new-owners`.
- A run that exits with 1 after it has saved the table is stopped, not refused, and what it saved stays, as after a crash. That happens only if a file of the export or the staging folder changes under it, or the last rename finds the name taken or another mount.
- A date whose order has no owner in any export so far stops the run, even if a cell further up its row names a customer.
- An export that's refused for its plan or its cells adds nothing to the table. So if two exports each need an order from the other, convert them as one, or their orders first.
- The vault remembers which group owns which, and a later plan can't change that, or give an owner to a group whose values have already been taken for customers, even if they had no dates.
- A remembered owner is asked of a plan only for the group that it owns directly, and only if their `file` is the same text, so `*` and `orders.csv` are two.
- Marks and remembered owners are asked of the whole plan, even for files that the export lacks, and of a resumed run, even one that an older version began. A set that's `already delivered` needs none.
- Anything in the export folder that isn't a regular file, is known to be still being written, or has no header stops the run. So does a column with two treatments.
- A plan may leave out headings that it doesn't need, or have others for remarks, but not both. A column with nothing but spaces in it, heading included, doesn't count. Spaces and tabs around a heading are ignored, but a line break makes it another heading.
- Spaces around a column's name are ignored. Two columns that then both have an owner's name stop the run.
- A converted file keeps its separator if it has several columns, its first line's ending, its byte-order mark, and the difference between an empty cell and `""`. Needless quotes are dropped, and so are blank lines unless the file has one column.
- Messages name the file, the line and the column, and quote no cell except a header's. A first row counts as a header only if the plan has one of its columns.
- A resumed run replaces a staged file that has been damaged.
- A stopped set starts over, with the same stand-ins, if its plan or any of its files has changed, an older version began it, or another set has been begun meanwhile.
- The delivery folder has to exist, and nothing in it is ever replaced. Repeating a finished run succeeds if the set is as it was delivered, and delivers it again if it's gone, by today's rules.
- A `--staging` folder that's open to others gets a warning, and is used. They can then see a set early, or change it as it's delivered.
- Delivered files follow the umask, and don't inherit the delivery folder's group or ACL.
- The export, vault and delivery folders can't be inside one another. Links are resolved for that check, but a folder that's mounted in two places counts as two.
- Every command stops if it can't turn core dumps off.
- Older vaults open. Once this version has written to a vault, earlier versions call it damaged.
- A vault serves one command at a time, and refuses a second at once.
- A table that's older than a set in the vault's ledger is refused. Removing the vault's `sets` file accepts it, though new sets then won't fully join those that it missed.
