# standin

Turns a client's CSV exports into test data. Names and identifiers get invented values of the same shape, and each customer's dates move by one secret number of days. The files still join, from month to month and after any crash. It's for Linux.

## Running it

    stet release -o out/standin

    mkdir -p tmp/delivery
    out/standin init --vault tmp/vault
    out/standin convert example/january --set 2026-01 --plan example/plan.csv --vault tmp/vault --delivery tmp/delivery --keep-weekdays
    out/standin convert example/february --set 2026-02 --plan example/plan.csv --vault tmp/vault --delivery tmp/delivery --keep-weekdays
    out/standin status --vault tmp/vault

A row such as the first below comes out like the second, in tmp/delivery/2026-01/customers.csv.

    C-1001,Margaret O'Neil,m.oneil@example.com,4111111111111111,DE89370400440532013000,29/02/1984,"Ring first, ask for Peggy"
    C-1706,Olivukat V'Vewu,c.sefih@memeses.com,4000982133008913,DE35878798608285611302,28/12/1983,

- **The vault** is a private folder that holds the substitution table. Make one for each client, and back all of it up after each run. It has the real values in it, unencrypted, so guard it as you do the exports.
- **A run** reads the whole export, saves the table, writes the files in a staging folder, and moves them to the delivery folder by one rename. If it's stopped, run the same command again, and it keeps the files that it had finished, once it has found them intact.
- If the delivery folder is on a different disk from the vault, add `--staging DIR`, with a folder on the delivery folder's disk but outside it. Only converted files go there. Keep it closed to others.
- **An export that gives an order a different owner** from the one in the vault is refused, even if the order was nobody's, or the export is an older month. The same goes for any value that has an owner. If the client has merged accounts, add `--accept-new-owners`, which covers that run alone. The order's dates then move with its new owner's, so **they lose their distance from its dates in the sets already delivered,** and a shipment may seem to arrive before an earlier set ordered it. Months that name the old owner are refused from then on. Two owners in one export are always refused.
- **`--keep-weekdays`** moves every date by 1 to 52 whole weeks, either way, so a Monday stays a Monday. That has a cost: **the weekday is real and gets through, and there are 104 shifts to guess among in place of 728.**
- **Give it on every run of a vault, from the first.** It covers one run, but a customer keeps the shift that their first date got, or their dates would lose their distances. The dates that are nobody's share one shift in the same way. So a run with the option is refused if one of its dates already has a shift that isn't whole weeks. That takes a new vault, whose sets won't join the earlier ones. And a shift of whole weeks goes on showing the weekday in later runs, even without the option.
- It exits with 1 if it refuses the plan, the data or the folders, 2 for a wrong command line, and 3 if a file can't be read or written.

The table is held in memory, and the files aren't. Five million rows (144 MB) with 5.5 million different values took 34 s and 1.3 GB. A million rows with a card, an IBAN and two ids that fill their shapes took 46 s and 0.9 GB.

## The plan

The plan is a CSV file in which one row has to cover each column of each file, like [example/plan.csv](example/plan.csv).

| Heading | What to write |
|-|-|
| `file` | The file's name, in which `*` and `?` are wildcards. |
| `column` | The column's name. |
| `treatment` | One of those below. |
| `group` | For a replaced column (`name`, `identifier`, `hex`, `luhn` or `iban`): a word of your choice. Columns that have to join share a group, which keeps its name from month to month. |
| `owner` | The column that says whose date or value this is. It has the same `file`, and a group. A column that names itself marks its group as independent. |
| `format` | For a date: `YYYY-MM-DD` unless you say. The year, day or month comes first, with `-`, `/`, `.` or nothing between, as in `DD.MM.YYYY`, `M/D/YYYY` or `YYYYMMDD`. For a replaced column: patterns whose fixed parts stay, such as `C-*\|VIP-*`. |
| `placeholders` | For a date or a replaced column: cells to leave alone, such as `NULL\|\N\|0`. Spaces around each are dropped, and a cell has to match the rest exactly. Declare all of a date's, such as `1900-01-01`, since shifting a date that everyone knows gives the shift away. |

| Treatment | What it does |
|-|-|
| `identifier` | Replaces letters with letters and digits with digits. Length, case, spaces and punctuation stay. |
| `name` | The same, but pronounceable where possible. It suits e-mail addresses too. |
| `hex` | The same, but A to F stay among A to F, as a UUID needs. |
| `luhn` | Like `identifier`, but a stand-in is valid exactly if its value is. Valid means two or more ASCII digits that pass the Luhn check. Other characters don't count. |
| `iban` | The same for an IBAN. Spaces aside, valid means two capitals, two digits from 02 to 98, and 11 to 30 capitals or digits, which pass the mod 97 check. Valid or not, two leading capitals that a digit follows stay. |
| `date` | Moves the date by its owner's shift, 1 to 364 days either way, and whole weeks with `--keep-weekdays`. A time of day after it stays, if it's written as [Limits](#in-exports) says. |
| `blank` | Empties the cell. Use it for free text. |
| `keep` | Copies the cell. |

A file needn't name the customer. In the example, a shipment's date is owned by its order, and the orders file says that each order is owned by a customer, so the date moves with that customer's. Without that second `owner`, each order would get a shift of its own.

Each date in the plan is followed through its owners, including those that the vault remembers, to a group that nothing owns. If they reach several groups, the run is refused unless this plan marks each one as independent. Either give the forgotten owner, or have one column of each group name itself:

    customers*.csv,id,identifier,customer,id,,
    staff.csv,id,identifier,staff,id,,

A mark changes no stand-in or shift, so an existing vault carries on once its plan is marked. A group that has an owner, in the plan or the vault, can't be marked. **If all the dates reach one group, a forgotten owner can't be noticed,** as when only orders have dates.

**Once a plan has given an owner, later plans have to as well.** If the vault remembers that one group owns another, a plan that has columns of both under one `file`, and gives that owner nowhere, is refused, even with `--accept-new-owners`. A plan for shipments alone, with no customer column, needn't give it. Give it in every file that has both, since only a column with an `owner` is compared with the vault.

### Empty owner cells

If a date's `owner` cell is empty, or leads to nobody, the date follows the row's cell for that column's owner, and so on upwards, until one leads to a customer. So in the row `C-1,,P-2`, the dates of a parcel that has no order yet move with C-1's. That covers just that row: **a row that names only P-2 is still nobody's.** Dates that are nobody's all share one shift.

If none leads to a customer, and the `owner` cell is empty, the row's other cells that `owner` ties to it decide. If they disagree, the run is refused. Nobody and a customer disagree, as with C-1's order beside a new invoice, in a row with no customer.

### A date's placeholders

A cell on a placeholder's day stops the run, unless it's exactly one of its column's placeholders. A placeholder that the column's format can't read stands for every day that any of the date formats reads in it, with or without a time. So under `YYYY-MM-DD`, `1/2/1900` stands for both 2 January and 1 February. **Other spellings, such as `1/1/00`, aren't recognized,** so that day is moved and gives the shift away. Check that a spreadsheet hasn't rewritten the plan's.

### Passing the client's own checks

Placeholders and patterns on any column hold for its whole group. If one column of a group is `luhn` or `iban`, all have to be. The example has all three:

    customers*.csv,id,identifier,customer,,C-*,
    customers*.csv,card,luhn,card,,4*|51*,NULL
    orders*.csv,customer,identifier,customer,,,NULL

- **A placeholder** is copied, and is no value's stand-in. For owners and dates it counts as an empty cell, so the example's guest order is nobody's.
- **A pattern** has one `*`, and at least one other character. Those are literal, case counts, and spaces around the pattern are ignored. It matches only if the `*` covers something that the treatment replaces. A value falls under the match that fixes the most characters, or in a tie the one with the longer start. Its stand-in falls under the same one, or under none if the value does.
- **A mistyped card or IBAN** stays invalid, and doesn't stop the run. **Bank codes and national check digits aren't kept,** so a system that checks those may still reject an IBAN.
- If no stand-in can obey every rule, the run is refused. With `luhn` and `1*`, the only valid number like 18 is 18.
- **Declare them before the first set.** The vault remembers them, and refuses a plan that has the group but drops one. One can be added later only if the group's saved stand-ins all obey it, and no new placeholder is a saved value. Otherwise it takes a new vault, whose sets won't join the earlier ones.

### Ids that load as numbers

Different whole numbers get stand-ins that are different numbers, if they're written the same way without needless zeros or signs. They may have spaces around them, and a comma, point, space or apostrophe between their groups of three digits. **Ids that are written in different ways may still clash,** as `1,234` and `5678` may. **So may stand-ins that an older version saved,** such as `0,007` for `3,064`, since those stay.

### What gets through

This doesn't make the data anonymous. **Fixed parts, countries and placeholders are real text that gets through.** File names, headers, row order, shapes, intervals, kept columns and whether a number is valid all remain too, and may be enough to recognize someone. With `--keep-weekdays`, each date's weekday remains as well.

**Knowing a set's month gives shifts away, above all in a file that's sorted by date,** since rows keep their order. In one trial, the shifts of 955 of 1,000 customers were recovered, and all of them with `--keep-weekdays`. A shift shows the customer's other real dates, such as their birthday. A set's name, such as `2026-01`, or a file's may tell the month.

## Limits

### In plans

- A date's placeholders hold for one column and one run. If another column, or next month's plan, leaves out `1900-01-01`, that day is moved there and gives the shift away.
- A placeholder with spaces around it can't be declared, even in quotes. So a padded `NULL` gets a stand-in, and a date that's only spaces stops the run.
- An order column with no `owner` in that file doesn't help a date whose customer cell is empty. The date is nobody's, even if the vault knows whose the order is.
- A very long plan is slow, however little data there is. One with 50 rows for each of 2,000 files took two minutes. Use wildcards, so that one row covers many files.

### In exports

- Stray quotes in a kept column can let other cells through. All that lies between two of them is read as one cell, and copied, even if it spans several rows.
- A file with one column is taken for comma-separated, whatever the other files use. So a bare `Lee, Ann` there stops the run, and `"Lee; Ann"` loses its quotes.
- A time of day has to be like `9:30`, `09:30:15` or `09:30:15.250`, and may end in `AM`, `PM`, `Z`, `UTC` or an offset such as `+05:30`. Any other stops the run, as `9:30 am` and `09:30:00 GMT` do.

### In stand-ins

- A stand-in may not fit its column's type. An id of ten digits may become too large for a 32-bit integer, `1.0` may become a fraction, and a UUID may lose its version.
- Very short values outside ASCII can run out of stand-ins too soon. A column of the 24 Greek initials is refused at the 18th.
- A letter that several scripts share, such as the `ー` of `ルーシー` or the `ʻ` of `Kaʻiulani`, becomes a geometric symbol. A field that takes only letters will reject it.

### In the vault

- Restoring an older backup of the whole vault isn't noticed. Values that were first seen after that backup get second stand-ins, which don't join the sets already delivered.
- Nor is it noticed if the vault is replaced during a run, which loses that run's stand-ins, or if a staged file is damaged during a run, which then delivers it.
- `status` doesn't check the table, and nor does a run that says `already delivered`. So neither shows that a backup is good.

## What's proved, and what isn't

The numbers are those of the rules in NOTES.md. A proof covers every input, but it says what a run may do, and not that it finishes. That a good export is delivered is only tested, on examples and against a plain model of generated months.

Every rule relies on some reading and writing that's only tested: reading the plan and matching its file names, listing a folder's files, splitting a file into cells, reading a date and writing the moved one, and writing cells out to a file.

**1 and 2. The files join, and two people never become one.**
- Proved: the table that a run saves has every stand-in and shift of the one that it loaded, unchanged, and the vault's list of sets is never saved over it. In a table, and in any that grows from it, two values of a group have the same stand-in exactly if they're equal.
- Proved: a whole number that's written without needless zeros or signs gets a new stand-in that's written so too, with the same spaces around it and the same thousands separators. So two such stand-ins that differ in their digits are different numbers. For tabs, and spaces and apostrophes outside ASCII, that's only tested.
- Only tested: that a new stand-in avoids a number that an older version saved as `-04` or `-0`, that a saved table reads back, that `init` never replaces one, and that two runs can't use a vault at once.

**3. Nothing real gets through.**
- Proved: no value is its own stand-in, unless it's a placeholder of its group, or has nothing but spaces, punctuation, and ASCII symbols or control characters. One changed character would meet that. That a stand-in is random, and so hides its value, isn't proved.
- Proved: a new stand-in has as many characters as its value. ASCII digits, capitals, small letters and (for `hex`) A to F each stay of their kind, and the rest of ASCII stays as it is.
- Proved: a header is accepted only if the plan has a treatment for each column. Each cell of a converted row is what that treatment and the table say.
- Proved: every row that's read is converted, and the CSV writer gets those converted rows, the header and no other cells. A staged file gets all of the writer's text, and nothing else but a byte-order mark.
- Only tested: shapes outside ASCII, zeros in values that aren't plain whole numbers (such as `007` or `+44`), that a `hex` column gets no stand-in of another treatment's shape, and that a stand-in is found even when ASCII ids fill their shape.

**4. A customer's dates all move, and stay the same distance apart.**
- Proved: a date gets its customer's one shift, in any file and any month, if the cell in its `owner` column names the customer, or something that the table says they own. Two dates moved by one shift stay the same distance apart, and neither stays where it was.
- Proved: a date follows the nearest of its owners in its row that isn't empty or nobody's, so it's never nobody's while one of them leads to a customer. If it's left to the row's other tied cells, it goes with every one that isn't empty, or is refused. Finding which columns those are, beyond its own `owner`, is only tested.
- Proved: each value in a row gets the owner that the row names, and no other value's owner changes. No later row of that export can change it. A later export can if you accept new owners, and that order's dates then follow the new owner. No export can leave an owned value with nobody.
- Proved: no file is converted unless the plan's dates all lead to one group, or each to a marked one, by the owners in the table.
- Only tested: that a placeholder's day is never moved, and that the plan's `owner` column decides which group owns which, with no circle.

**5 and 6. A crash loses no substitution that's in use, and a set is whole or absent.**
- Proved: rows are converted only with a table that the vault has loaded, or has saved with a sync. A run delivers its staging folder only after it has synced it, and found the export's file names in it and no others.
- Only tested: resuming, including the check of the files that it keeps, and what a failure leaves on the disk. Simulations try a kill, a power cut, a failing disk and a second run at each file operation, and test/kills.py kills the real program.

**7. The table stays private.**
- Proved: a conversion opens its folders only after finding that the vault, the export and the staging folder are each apart from the delivery folder, and the vault and the staging folder from the export. Apart means that neither is inside the other. Moving a folder or a link after that isn't noticed.
- Proved: the program saves files only to the vault or as a staged file, and moves nothing but a finished set, to the delivery folder. It removes nothing outside a run's staging folder, except leftover temporary files.
- Proved: no table is made or read until the limit on core dumps is 0. test/core-dumps.py checks that on the real program. A machine that pipes its dumps to a crash reporter may ignore the limit, and memory may still be swapped to the disk.

**8 and 9. No order changes hands unasked, and a refused run changes nothing.**
- Proved: without `--accept-new-owners`, the table that a run saves gives each value the owner that it had in the one that it loaded. What an earlier run left as nobody's stays nobody's, unless two runs draw the same random id, which is all but impossible.
- Proved: no table is saved for a plan that has a group and its remembered owner under one `file`, and gives that owner nowhere. Only a column with an `owner` is compared, so a plan that gives it in just one file can still hide a change in another.
- Only tested: that a run that's refused for its plan or its cells leaves the table as it was, and delivers nothing.

**10 and 11. Stand-ins pass the client's checks, and declarations only grow.**
- Proved, since each pair is checked before it's saved: a stand-in is a placeholder, falls under a pattern, or is valid exactly if its value is, in that table and any that grows from it. That's as this program judges them. But for patterns, a saved pair may instead be judged as by older versions, for which a `*` could cover just the zero of ` 07` or `0,007`. Whether a pattern matches, the Luhn and IBAN arithmetic, and keeping the country are only tested, against separate versions in src/models/client.tests and test/checks.py.
- Proved: a value that matches any pattern falls under its best match. Which of two matches is better is only tested.
- Proved: a placeholder is copied. For owners and dates, it counts as an empty cell.
- Proved: the table that a run saves has the plan's declarations for each of its groups, and every earlier one. A group's declarations are accepted exactly if they drop none, and every saved pair obeys them. No saved value becomes a placeholder.
- Only tested: the words of the refusals, and that an ASCII value gets a stand-in whenever one is left.

**12 and 13. Weekdays are kept on request, and no shift gets out.**
- Proved, since each date's shift is checked as it's used: with `--keep-weekdays`, a moved date falls on the real one's day of the week, even in a run that was begun without the option. That check never refuses a shift of whole weeks.
- Proved: a shift that's drawn in weeks is 1 to 52 of them, either way.
- Only tested: that all 104 shifts are drawn, that none is drawn until a date needs it, that a run without the option draws days and accepts any saved shift, that a set delivered without the option doesn't pass for one with it, and that an older vault keeps the shifts that it has used.
- Only tested: that no shift is printed, by comparing whole outputs and messages. What a delivered file holds is under rule 3.

**14. No column of a plan is ignored while a heading is missing.**
- Only tested, with each heading erased, misspelled or among stray characters.

Checked on every run that converts files: that a plan has the marks that it needs, that the loaded table's stand-ins obey its declarations, that the folders are apart, that the staged files have the right names, that a stopped run's files are intact, that the vault is private and undamaged, that no stand-in in the loaded table is shared or is a real value standing for itself, and that no file changed while it was read.
