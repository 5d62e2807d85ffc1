# standin

standin is a Linux command that turns a client's CSV exports into test data, which developers can be given in place of the real thing. It replaces names and identifiers with invented values of the same shape, called *stand-ins*. It also moves all of a customer's dates by one secret number of days, called their *shift*. A value always gets the same stand-in, so the files still join, from month to month and after any crash.

The result isn't anonymous. Read [What gets through](#what-gets-through) and [Limits](#limits) before you hand it over.

## Running it

A conversion works with four things:

- An **export** is a folder of the client's CSV files, such as one month's.
- The **plan** is a CSV file that you write, which says what to do with each column.
- The **vault** is a private folder that holds the *table* of one client's stand-ins and shifts.
- A **set** is the converted copy of an export. You give it a name, and it appears under that name in the *delivery folder*, which the developers can see.

Run these commands at the top of this project. They build the program, make a vault, and convert the two months in example/.

    stet release -o out/standin

    mkdir -p tmp/delivery
    out/standin init --vault tmp/vault
    out/standin convert example/january --set 2026-01 --plan example/plan.csv --vault tmp/vault --delivery tmp/delivery
    out/standin convert example/february --set 2026-02 --plan example/plan.csv --vault tmp/vault --delivery tmp/delivery
    out/standin status --vault tmp/vault

The last command lists the sets:

    2026-01: delivered, 3 files
    2026-02: delivered, 2 files

A row such as the first below comes out like the second, in tmp/delivery/2026-01/customers.csv. Stand-ins and shifts are random, so yours will differ.

    C-1001,Margaret O'Neil,m.oneil@example.com,4111111111111111,DE89370400440532013000,29/02/1984,"Ring first, ask for Peggy"
    C-1706,Olivukat V'Vewu,c.sefih@memeses.com,4000982133008913,DE35878798608285611302,28/12/1983,

Make one vault for each client, and back all of it up after each run. **It has the real values in it, unencrypted,** so guard it as you do the exports. If the developers need Mondays to stay Mondays, read [Keeping weekdays](#keeping-weekdays) before a vault's first run.

A run reads the whole export, saves the table, writes the files in a *staging folder* inside the vault, and moves them to the delivery folder by one rename. If it's stopped, run the same command again. It keeps the files that it had finished, and writes again any that have been damaged since.

The program exits with 1 if it refuses the plan, the data or the folders, 2 for a wrong command line, and 3 if a file can't be read or written.

The table is held in memory, and the files aren't. Five million rows (144 MB) with 5.5 million different values took 34 s and 1.3 GB. A million rows with a card, an IBAN and two ids that fill their shapes took 46 s and 0.9 GB.

## The plan

Each column of each file has to be covered by exactly one row of the plan, or the run stops. These rows are from [example/plan.csv](example/plan.csv):

    file,column,treatment,group,owner,format,placeholders
    customers*.csv,id,identifier,customer,,C-*,
    customers*.csv,born,date,,id,DD/MM/YYYY,
    orders*.csv,id,identifier,order,customer,,
    orders*.csv,customer,identifier,customer,,,NULL
    shipments*.csv,order,identifier,order,,,
    shipments*.csv,arrived,date,,order,,9999-12-31

Columns that have to join share a **group**, in which equal values get the same stand-in. Above, a customer's `id` and an order's `customer` are both in the group `customer`. A column's **owner** is another column of its row, which says whose the date or the value is. Above, `born` is owned by `id`, so it moves by that customer's shift.

| Heading | What to write |
|-|-|
| `file` | Give the file's name, in which `*` and `?` are wildcards. |
| `column` | Give the column's name. |
| `treatment` | Choose one from the next table. The first five *replace* a column's values with stand-ins. |
| `group` | For a replaced column, choose a word, and keep it from month to month. |
| `owner` | Name a column that has the same `file`, and a group. A date needs an owner, and a replaced column may have one. |
| `format` | A date's is `YYYY-MM-DD` unless you say. The year, day or month comes first, with `-`, `/`, `.` or nothing between, as in `DD.MM.YYYY`, `M/D/YYYY` or `YYYYMMDD`. For a replaced column, you may list *patterns* whose fixed parts stay, such as `C-*\|VIP-*`. |
| `placeholders` | For a date or a replaced column, list the cells to leave alone, such as `NULL\|\N\|0`. Spaces around each are dropped, and a cell has to match the rest exactly. |

| Treatment | What it does |
|-|-|
| `identifier` | Letters become letters, and digits become digits. Length, case, spaces and punctuation stay. |
| `name` | It's like `identifier`, but pronounceable where possible. It suits e-mail addresses too. |
| `hex` | It's like `identifier`, but A to F stay among A to F, as a UUID needs. |
| `luhn` | It's like `identifier`, but a stand-in is valid exactly if its value is. Valid means two or more ASCII digits that pass the Luhn check, as a card's do. Other characters don't count. |
| `iban` | It does the same for an IBAN. Spaces aside, valid means two capitals, two digits from 02 to 98, and 11 to 30 capitals or digits, which pass the mod 97 check. Valid or not, two leading capitals that a digit follows stay. |
| `date` | The date moves by its owner's shift, which is 1 to 364 days either way. A time of day after it stays, if it's written as [Limits](#in-exports) says. |
| `blank` | The cell is emptied. Use it for free text. |
| `keep` | The cell is copied. |

### Owners

A file needn't name the customer. In the example, a shipment's date is owned by its order, and the orders file says that each order is owned by a customer, so the date moves with that customer's. Without that second `owner`, each order would get a shift of its own.

Each date in the plan is followed through its owners, including those that the vault remembers from earlier plans, to a group that nothing owns. That group's values are what this page calls customers. If the dates reach several such groups, an owner may have been forgotten, so the run is refused. Either give the forgotten owner, or *mark* each group as independent, by having one of its columns name itself as owner:

    customers*.csv,id,identifier,customer,id,,
    staff.csv,id,identifier,staff,id,,

A mark changes no stand-in or shift, so an existing vault carries on once its plan is marked. A group that has an owner, in the plan or the vault, can't be marked. **If all the dates reach one group, a forgotten owner can't be noticed,** as when only orders have dates.

**Once a plan has given an owner, later plans have to as well.** If the vault remembers that one group owns another, a plan that has columns of both under one `file`, and gives that owner nowhere, is refused, even with `--accept-new-owners`. A plan for shipments alone, with no customer column, needn't give it. Give it in every file that has both, since only a column with an `owner` is compared with the vault.

### Empty owner cells

An order whose customer cell has always been empty, such as a guest's, is *nobody's*, and so are its dates. Dates that are nobody's all share one shift.

If a date's `owner` cell is empty, or leads to nobody, the date follows the row's cell for that column's owner, and so on upwards, until one leads to a customer. So if a row has the customer C-1, no order and the parcel P-2, the parcel's dates move with C-1's. That covers just that row: **a row that names only P-2 is still nobody's.**

If none leads to a customer, and the `owner` cell is empty, the row's other cells that this file's owners tie to it decide. If they disagree, the run is refused. Nobody and a customer disagree, as with C-1's order beside a new invoice, in a row with no customer.

### A date's placeholders

Declare all of a date's placeholders, such as `1900-01-01`, since moving a date that everyone knows gives the shift away.

A cell on a placeholder's day stops the run, unless it's exactly one of its column's placeholders. A placeholder that the column's format can't read stands for every day that any of the date formats reads in it, with or without a time. So under `YYYY-MM-DD`, `1/2/1900` stands for both 2 January and 1 February. **Other spellings, such as `1/1/00`, aren't recognized,** so that day is moved and gives the shift away. Check that a spreadsheet hasn't rewritten the plan's.

### Passing the client's own checks

Placeholders, patterns and check digits are a group's *declarations*, which help its stand-ins load into the client's system. Placeholders and patterns on any column hold for its whole group. If one column of a group is `luhn` or `iban`, all have to be. The example has all three:

    customers*.csv,id,identifier,customer,,C-*,
    customers*.csv,card,luhn,card,,4*|51*,NULL
    orders*.csv,customer,identifier,customer,,,NULL

- **A placeholder** is copied, and is no value's stand-in. For owners and dates it counts as an empty cell, so the example's guest order is nobody's.
- **A pattern** has one `*`, and at least one other character. Those are literal, case counts, and spaces around the pattern are ignored. It matches only if the `*` covers something that the treatment replaces. A value falls under the match that fixes the most characters, or in a tie the one with the longer start. Its stand-in falls under the same one, or under none if the value does.
- **A mistyped card or IBAN** stays invalid, and doesn't stop the run. **Bank codes and national check digits aren't kept,** so a system that checks those may still reject an IBAN.
- If no stand-in can obey every rule, the run is refused. With `luhn` and `1*`, the only valid number like 18 is 18.
- **Declare them before the first set.** The vault remembers them, and refuses a plan that has the group but drops one. One can be added later only if the group's saved stand-ins all obey it, and no new placeholder is a saved value. Otherwise it takes a new vault, whose sets won't join the earlier ones.

### Ids that load as numbers

Different whole numbers get stand-ins that are different numbers, if they're written the same way without needless zeros or signs. They may have spaces around them, and a comma, point, space or apostrophe between their groups of three digits. **Ids that are written in different ways may still clash,** as `1,234` and `5678` may. **So may stand-ins that an older version saved,** such as `0,007` for `3,064`, since those stay.

## Other options

### Keeping weekdays

`--keep-weekdays` moves every date by 1 to 52 whole weeks, either way, so a Monday stays a Monday. That has a cost: **the weekday is real and gets through, and there are 104 shifts to guess among in place of 728.**

**Give it on every run of a vault, from the first.** It covers one run, but a customer keeps the shift that their first date got, or their dates would lose their distances. The dates that are nobody's keep their one shift in the same way, even for a new guest. So a run with the option is refused if one of its dates already has a shift that isn't whole weeks. In practice, a client who was converted without it needs a new vault, whose sets won't join the earlier ones. And a shift of whole weeks goes on showing the weekday in later runs, even without the option.

### Accepting new owners

An export that gives an order a different owner from the one in the vault is refused, even if the order was nobody's, or the export is an older month. The same goes for any value that has an owner.

If the client has merged accounts, add `--accept-new-owners`, which covers that run alone. The order's dates then move with its new owner's, so **they lose their distance from its dates in the sets already delivered,** and a shipment may seem to arrive before an earlier set ordered it. Months that name the old owner are refused from then on. Two owners in one export are always refused.

### Delivering to another disk

If the delivery folder is on a different disk from the vault, add `--staging DIR`, with a folder on the delivery folder's disk but outside it. Only converted files go there. Keep it closed to others.

## What gets through

This doesn't make the data anonymous. **Fixed parts, countries and placeholders are real text that gets through.** File names, headers, row order, shapes, intervals, kept columns and whether a number is valid all remain too, and may be enough to recognize someone. With `--keep-weekdays`, each date's weekday remains as well.

**Knowing a set's month gives shifts away, above all in a file that's sorted by date,** since rows keep their order. In one trial, the shifts of 955 of 1,000 customers were recovered, and all of them with `--keep-weekdays`. A shift shows the customer's other real dates, such as their birthday. A set's name, such as `2026-01`, or a file's may tell the month.

## Limits

### In plans

- A date's placeholders hold for one column and one run. If another column, or next month's plan, leaves out `1900-01-01`, that day is moved there and gives the shift away.
- A placeholder with spaces around it can't be declared, even in quotes. So a padded `NULL` gets a stand-in, and a date that's only spaces stops the run.
- An order column with no `owner` in that file doesn't help a date whose customer cell is empty. The date is nobody's, even if the vault knows whose the order is.
- A very long plan is slow, however little data there is. One with 50 rows for each of 2,000 files took two minutes. Use wildcards, so that one row covers many files.

### In exports

- Stray quotes in a kept column can let other cells through. All that lies between two of them is read as one cell, and copied, even if it spans several rows.
- A file with one column is taken for comma-separated, whatever the other files use. So a bare `Lee, Ann` there stops the run, and `"Lee; Ann"` loses its quotes.
- A time of day has to be like `9:30`, `09:30:15` or `09:30:15.250`, and may end in `AM`, `PM`, `Z`, `UTC` or an offset such as `+05:30`. Any other stops the run, as `9:30 am` and `09:30:00 GMT` do.

### In stand-ins

- A stand-in may not fit its column's type. An id of ten digits may become too large for a 32-bit integer, `1.0` may become a fraction, and a UUID may lose its version.
- Very short values outside ASCII can run out of stand-ins too soon. A column of the 24 Greek initials is refused at the 18th.
- A letter that several scripts share, such as the `ー` of `ルーシー` or the `ʻ` of `Kaʻiulani`, becomes a geometric symbol. A field that takes only letters will reject it.

### In the vault

- Restoring an older backup of the whole vault isn't noticed. Values that were first seen after that backup get second stand-ins, which don't join the sets already delivered.
- Nor is it noticed if the vault is replaced during a run, which loses that run's stand-ins, or if a staged file is damaged during a run, which then delivers it.
- `status` doesn't check the table, and nor does a run that says `already delivered`. So neither shows that a backup is good.

## What's proved, and what's only tested

The numbers are those of the rules in [NOTES.md](NOTES.md). A proof covers every input, but it says what a run may do, and not that it finishes. That a good export is delivered is only tested, on examples and against a plain model of generated months.

Every rule relies on some reading and writing that's only tested: reading the plan and matching its file names, listing a folder's files, splitting a file into cells, reading a date and writing the moved one, and writing cells out to a file.

**1 and 2. The files join, and two people never become one.**
- It's proved that the table that a run saves has every stand-in and shift of the one that it loaded, unchanged, and the vault's list of sets is never saved over it. In a table, and in any that grows from it, two values of a group have the same stand-in exactly if they're equal.
- It's proved that a whole number that's written without needless zeros or signs gets a new stand-in that's written so too, with the same spaces around it and the same thousands separators. So two such stand-ins that differ in their digits are different numbers. For tabs, and spaces and apostrophes outside ASCII, that's only tested.
- It's only tested that a new stand-in avoids a number that an older version saved as `-04` or `-0`, that a saved table reads back, that `init` never replaces one, and that two runs can't use a vault at once.

**3. Nothing real gets through.**
- It's proved that no value is its own stand-in, unless it's a placeholder of its group, or has nothing but spaces, punctuation, and ASCII symbols or control characters. One changed character would meet that. That a stand-in is random, and so hides its value, isn't proved.
- It's proved that a new stand-in has as many characters as its value. ASCII digits, capitals, small letters and (for `hex`) A to F each stay of their kind, and the rest of ASCII stays as it is.
- It's proved that a header is accepted only if the plan has a treatment for each column. Each cell of a converted row is what that treatment and the table say.
- It's proved that every row that's read is converted, and the CSV writer gets those converted rows, the header and no other cells. Splitting a file into rows is only tested, and [stray quotes](#in-exports) can join several. A staged file gets all of the writer's text, and nothing else but a byte-order mark.
- Only tests cover shapes outside ASCII, and zeros in values that aren't plain whole numbers (such as `007` or `+44`). It's also only tested that a `hex` column gets no stand-in of another treatment's shape, and that a stand-in is found even when ASCII ids fill their shape.

**4. A customer's dates all move, and stay the same distance apart.**
- It's proved that a date gets its customer's one shift, in any file and any month, if the cell in its `owner` column names the customer, or something that the table says they own. Two dates moved by one shift stay the same distance apart, and neither stays where it was.
- It's proved that a date follows the nearest of its owners in its row that isn't empty or nobody's, so it's never nobody's while one of them leads to a customer. If it's left to the row's other tied cells, it goes with every one that isn't empty, or is refused. Finding which columns those are, beyond its own `owner`, is only tested.
- It's proved that each value in a row gets the owner that the row names, and no other value's owner changes. No later row of that export can change it. A later export can if you accept new owners, and that order's dates then follow the new owner. No export can leave an owned value with nobody.
- It's proved that no file is converted unless the plan's dates all lead to one group, or each to a marked one, by the owners in the table.
- It's only tested that a placeholder's day is never moved, and that the plan's `owner` column decides which group owns which, with no circle.

**5 and 6. A crash loses no substitution that's in use, and a set is whole or absent.**
- It's proved that rows are converted only with a table that the vault has loaded, or has saved with a sync. A run delivers its staging folder only after it has synced it, and found the export's file names in it and no others.
- Only tests cover resuming, including the check of the files that it keeps, and what a failure leaves on the disk. Simulations try a kill, a power cut, a failing disk and a second run at each file operation, and test/kills.py kills the real program.

**7. The table stays private.**
- It's proved that a conversion opens its folders only after finding that the vault, the export and the staging folder are each apart from the delivery folder, and the vault and the staging folder from the export. Apart means that neither is inside the other. Moving a folder or a link after that isn't noticed.
- It's proved that the program saves files only to the vault or as a staged file, and moves nothing but a finished set, to the delivery folder. It removes nothing outside a run's staging folder, except leftover temporary files.
- It's proved that no table is made or read until the limit on core dumps is 0. test/core-dumps.py checks that on the real program. A machine that pipes its dumps to a crash reporter may ignore the limit, and memory may still be swapped to the disk.

**8 and 9. No order changes hands unasked, and a refused run changes nothing.**
- It's proved that without `--accept-new-owners`, the table that a run saves gives each value the owner that it had in the one that it loaded. What an earlier run left as nobody's stays nobody's, unless two runs draw the same random id, which is all but impossible.
- It's proved that no table is saved for a plan that has a group and its remembered owner under one `file`, and gives that owner nowhere. Only a column with an `owner` is compared, so a plan that gives it in just one file can still hide a change in another.
- It's only tested that a run that's refused for its plan or its cells leaves the table as it was, and delivers nothing.

**10 and 11. Stand-ins pass the client's checks, and declarations only grow.**
- Each value and its stand-in are checked before they're saved. From that it's proved that a stand-in is a placeholder, falls under a pattern, or is valid exactly if its value is, in that table and any that grows from it. That's as this program judges them. But for patterns, a saved pair may instead be judged as by older versions, for which a `*` could cover just the zero of ` 07` or `0,007`. Whether a pattern matches, the Luhn and IBAN arithmetic, and keeping the country are only tested, against separate versions in src/models/client.tests and test/checks.py.
- It's proved that a value that matches any pattern falls under its best match. Which of two matches is better is only tested.
- It's proved that a placeholder is copied. For owners and dates, it counts as an empty cell.
- It's proved that the table that a run saves has the plan's declarations for each of its groups, and every earlier one. A group's declarations are accepted exactly if they drop none, and every saved pair obeys them. No saved value becomes a placeholder.
- It's only tested that the refusals have the right words, and that an ASCII value gets a stand-in whenever one is left.

**12 and 13. Weekdays are kept on request, and no shift gets out.**
- Each date's shift is checked as it's used. From that it's proved that with `--keep-weekdays`, a moved date falls on the real one's day of the week, even in a run that was begun without the option. That check never refuses a shift of whole weeks.
- It's proved that a shift that's drawn in weeks is 1 to 52 of them, either way.
- It's only tested that all 104 shifts are drawn, that none is drawn until a date needs it, that a run without the option draws days and accepts any saved shift, that a set delivered without the option doesn't pass for one with it, and that an older vault keeps the shifts that it has used.
- It's only tested that no shift is printed, by comparing whole outputs and messages. What a delivered file holds is under rule 3.

**14. No column of a plan is ignored while a heading is missing.**
- This is only tested, with each heading erased, misspelled or among stray characters.

Every run that converts files also checks that a plan has the marks that it needs, that the loaded table's stand-ins obey its declarations, that the folders are apart, that the staged files have the right names, that a stopped run's files are intact, that the vault is private and undamaged, that no stand-in in the loaded table is shared or is a real value standing for itself, and that no file changed while it was read.

## Working on the code

Start at src/conversion.stet, which has the steps of a run. src/ties.stet decides whose a date is, src/codebook.stet is the table, and src/older_vaults.stet says what earlier versions saved. A module's tests are beside it. Those in src/end_to_end/ run the whole program, with a file for each subject, and src/models/ has the plain models that it's compared with.

A change has to pass `stet prove --thorough`, and then `stet test --thorough --scripts`.
