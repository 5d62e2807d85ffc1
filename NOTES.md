# Notes

## Open questions
- **Is a run that exits with 1 after it has saved the table "refused"?** It's taken to be stopped, since rule 5 needs the save before any output. That happens only if a file of the export or the staging folder changes under it, or the last rename finds the name taken or another mount. Its stand-ins and owners stay, as after a crash.
- **May a new stand-in be the same number as a padded one in an older vault?** It's taken not to, by rule 2. So beside a saved `-04`, new ids -1 to -9 are one stand-in short, and are refused. Allowing it would deliver them with one key shared.

## Rules that must always hold
1. **The files still join.** Within a group, equal values get the same stand-in: in every file, in every month, and after any crash.
2. **Two people never become one.** Within a group, different values never share a stand-in. Different whole numbers, written without needless zeros or signs, get new stand-ins that are different numbers.
3. **Nothing real gets through.** A replaced value has the shape of the real one but isn't it, and a column with no declared treatment stops the run.
4. **A customer's dates all move, and stay the same distance apart.**
5. **No output uses a substitution that a crash could lose.**
6. **The developers get a whole set or none of it.**
7. **The substitution table stays private,** and never enters the delivery folder.
8. **No run changes whose an order is,** unless it has `--accept-new-owners`.
9. **A refused run changes nothing in any later set.**

## Other rules
- An export is one folder of UTF-8 CSV files with headers, separated by commas, semicolons, tabs or bars.
- An export may lack files of the plan, so a file that was never uploaded, or arrives during the run, isn't noticed. A stalled upload may go unnoticed too, if the file is another user's or on a network disk.
- Values are compared exactly, so `Ann`, `ANN` and `Ann ` are three values, and `NULL` in a replaced column is a value like any other.
- A value with nothing to replace, such as an empty cell or `-`, stays as it is.
- A value that starts with two digits, or with `-` or `+` and then two, neither gains nor loses a leading zero.
- A value that's just a sign and a digit gets a digit from 1 to 9, even if it's `-0` or `+0`. If that, or an older vault, leaves a value no stand-in, the run is refused. With `-0` and just eight others that depends on the draw, so another try may pass.
- Saved stand-ins stay, even the `-04` that an older version may have given to `-12`. No new value then gets `-4`.
- `identifier` keeps no check digit, so a stand-in for a card number or an IBAN needn't validate.
- A stand-in may be someone else's real value, since ids such as 1 to 9999 leave no choice. One that isn't yet known to be real is preferred.
- Letters outside ASCII stay in their script if it's a common one, and otherwise become accented Latin letters. Emoji and other symbols outside ASCII are replaced too.
- A group that mixes `hex` with another treatment stops the run if a `hex` cell already has a stand-in that isn't hex, or if very short stand-ins run out.
- A date cell has to be empty, a declared placeholder, or a date in the years 2 to 9998. So an undeclared 9999-12-31 stops the run. So does a placeholder's day that's written another way than the plan has it, as with a time.
- A moved date may land on a placeholder that's within a year of it, and then looks like no date.
- An empty cell never takes an order's owner away. A date whose owner's cell is empty follows the row's other cells that `owner` ties to that one, if they agree. Dates that are still nobody's all share one shift.
- An owner counts from when the table is saved, even if that run is then stopped. So correcting one in a stopped set needs `--accept-new-owners`.
- A date whose order has no owner in any export so far stops the run.
- An export that's refused for its plan or its cells adds nothing to the table. So if two exports each need an order from the other, convert them as one, or their orders first.
- The vault remembers which group owns which, and a later plan can't change that, or give an owner to a group that already has shifts.
- Marks are asked of the whole plan, even for files that the export lacks, and of a resumed run, even one that an older version began. A set that's `already delivered` needs none.
- Anything in the export folder that isn't a regular file, is known to be still being written, or has no header stops the run. So does a column with two treatments.
- A plan may leave out headings that it doesn't need, or have others for remarks, but not both.
- Spaces around a column's name are ignored. Two columns that then both have an owner's name stop the run.
- A converted file keeps its separator, its first line's ending, its byte-order mark, and the difference between an empty cell and `""`. Needless quotes are dropped, and so are blank lines unless the file has one column.
- Messages name the file, the line and the column, and quote no cell except a header's. A first row counts as a header only if the plan has one of its columns.
- A resumed run replaces a staged file that has been damaged.
- A stopped set starts over, with the same stand-ins, if its plan or any of its files has changed, or another set was tried meanwhile.
- The delivery folder has to exist, and nothing in it is ever replaced. Repeating a finished run succeeds if the set is as it was delivered, and delivers it again if it's gone.
- A `--staging` folder that's open to others gets a warning, and is used. They can then see a set early, or change it as it's delivered.
- Delivered files follow the umask, and don't inherit the delivery folder's group or ACL.
- The export, vault and delivery folders can't be inside one another. Links are resolved for that check, but a folder that's mounted in two places counts as two.
- Every command stops if it can't turn core dumps off.
- A vault serves one command at a time, and refuses a second at once.
- A table that's older than a set in the vault's ledger is refused. Removing the vault's `sets` file accepts it, though new sets then won't fully join those that it missed.
