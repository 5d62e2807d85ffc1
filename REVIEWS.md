# Reviews

Each review is as it was written. Bugs 1, 2, 7, 8 and 10 have since been fixed, and bug 4's January is now refused, since its cells disagree. Bugs 3, 5, 6, 9, 11 and 12 are open. The owner has answered the questions: a plan that drops an owner is refused, README.md warns about a set's month, and the rest stays.

## 2027-01-08, of 9a5425f

Six bugs, each seen in the built program. None is fixed yet.

### What was tried, and held
- Weekdays in all 21 date formats, at the years 2 and 9998, on leap days and with times. Runs with the option and without it on one vault, and a vault from the version before.
- 40 rounds of two runs at once, killed at random and then resumed. A file replaced during a run, a table that's cut short, older or a link, and `--staging` paths that reach the delivery folder by links and `..`.
- Random CSV files of awkward characters, read back by another CSV reader (but see bug 6). Damaged files, odd file names, and a delivered set as an export. No character outside ASCII causes a panic.
- A million ids that fill their shapes (17 s), all four-letter names, 100,000 Luhn numbers and IBANs against separate checks, 500 patterns, 5,000 files, 1,601 columns and a cell of 5 MB.

Not tried: another user's files, other mounts, a crash reporter, and moving a folder during a run.

### Bugs, worst first
Unless it shows its own, each plan has the header `file,column,treatment,group,owner,format,placeholders`, and each case starts with a new vault.

**1. A customer's dates move apart, with no warning, when a row has an empty owner cell and a new id under it.** The plan and the file:

    *,customer,identifier,customer,,,
    *,order,identifier,order,customer,,
    *,parcel,identifier,parcel,order,,
    *,placed,date,,order,,

    customer,order,parcel,placed       delivered as
    C-1,501,P-1,2026-01-05             K-5,752,K-1,2025-08-13
    C-1,,,2026-01-05                   K-5,,,2025-08-13
    C-1,,P-2,2026-01-05                K-5,,Q-2,2026-12-02

- Right: three equal dates, or a refusal. Each row names C-1 and no other customer, and SPEC.md preserves the intervals between a customer's dates.
- Seen: exit 0, with the third date 476 days from the others. The dates part with `--keep-weekdays` too, and if `placed` is owned by `parcel`.

It also happens across months, to an order that the vault knows:

    *,customer,identifier,customer,,,
    *,order,identifier,order,customer,,
    *,invoice,identifier,invoice,customer,,
    *,placed,date,,customer,,

                customer,order,invoice,placed      delivered as
    January     C-1,501,,2026-01-05                S-3,888,,2025-09-11
    February    ,501,,2026-01-05                   ,888,,2025-09-11
    February    ,501,I-9,2026-01-05                ,888,S-5,2026-03-10

Order 501 should be placed on one day, since "an empty cell never takes an order's owner away". NOTES.md has such a date follow the other cells only "if they agree", but no cell in either case leads to a second customer.

**2. A plan's placeholders under an empty heading are ignored, which gives the shift away.**

    file,column,treatment,group,owner,format,
    *,id,identifier,customer,,,
    *,born,date,,id,,1900-01-01

    id,born            delivered as
    C-1,1900-01-01     L-1,1900-03-07
    C-1,1984-02-29     L-1,1984-05-04

- Right: the plan is refused, as it is when that heading is misspelled. NOTES.md lets a plan leave headings out, or have other columns, but not both.
- Seen: exit 0. The first row shows that the shift is 65 days, and so the second shows the real birthday (rule 13).

**3. A column of initials outside ASCII can't be converted.** The plan is `*,name,name,p,,,`, and the column holds the 24 Greek capitals, `Α.` to `Ω.`.
- Right: each gets another Greek capital, as `A.` to `Z.` each get another of theirs. README.md refuses a run only "if no stand-in can obey every rule".
- Seen: exit 1 at the 18th, with `the group p has no stand-in of this shape left`. The same happens at the 33rd Russian capital, and at the 24th of `ÁÀÂÄÅÆÇČĎĐÉÈÍİÎŁĽÑÓÖØŘŚŠŞÚÜŽŻ`, one to a row.

**4. `--keep-weekdays` is refused for a customer who has never had a date moved.**

    *,customer,identifier,customer,,,
    *,order,identifier,order,customer,,
    *,email,name,email,customer,,
    *,placed,date,,customer,,

                                  customer,order,email,placed
    January, without the option   C-1,,a@b.c,
    January, without the option   ,501,a@b.c,2026-01-05
    February, with it             C-1,502,a@b.c,2026-02-02

- Right: February is delivered on a Monday. January's only date is a guest's order, which is nobody's, and NOTES.md has a shift drawn "by the first run that has a date that needs it".
- Seen: in 18 of 20 new vaults, exit 1 with `an earlier run has fixed this date's shift`, and the advice to drop the option or start a new vault. With another e-mail address for the guest, all 20 were delivered.

**5. Letters in everyday names become geometric symbols.** The plan is `*,name,name,p,,,`.
- Right: letters. NOTES.md says that letters outside ASCII stay in their script or become accented Latin letters. Unicode counts `ー` (U+30FC), `ʼ` (U+02BC) and `ʻ` (U+02BB) as letters.
- Seen: `ルーシー` became `ニ◯ゾ◶`, `Марʼяна` became `Амо▶бгг`, and `Kaʻiulani` became `Em○micola`. A field that takes only letters accepts the real names and rejects these.

**6. A file with one column is taken for comma-separated, even in an export that uses semicolons.** The plan is `*,id,identifier,c,,,` and `*,name,name,p,,,`. One file has the header `id;name`, and the other just `name`.
- Right: both files convert, and read back with the export's separator, as NOTES.md says.
- Seen: the cell `"Lee; Ann"` became `"Cek; Osu"` in the first file, but lost its quotes in the second. Read with semicolons, that's two cells, which no longer join. The cell `Lee, Ann`, which needs no quotes there, stops the run with `a row has a different number of cells than the header`.

### For the owner to decide
Each of these was seen, and could hurt a user. None counts as a bug, since README.md and NOTES.md allow them.

- **A set's month narrows the 104 shifts to a handful.** The example names its sets `2026-01` and `2026-02`. With `--keep-weekdays` and five random January orders each, the month left just one possible shift for 470 of 1,000 customers, and never more than five. That shift also reveals their birthday. Without the option it was 18 of 1,000. Should README.md say so?
- **One run without `--keep-weekdays` can cost a client their vault.** That's so even if it's stopped by Ctrl-C after the save, with nothing delivered. And one guest's date in such a run will usually bar the option for every later guest. Should the vault remember the choice?
- **A date's placeholders aren't remembered.** When the second month's plan dropped `1900-01-01`, it was delivered as `1900-04-22`, which shows the shift. Should that be refused, as for a group's placeholders?
- **A slip in the plan can still part dates or break joins in silence.** With dates owned only by orders, and no owner for those, one customer's two orders of one day came out 72 days apart. A later plan that dropped the order's `owner` hid a change of hands, and put two equal dates of one row 477 days apart. Renaming the group `customer` to `Customer` gave the customer a new stand-in and shift.
- **A set may be incomplete.** A file cut inside its last cell (`C-10` for `C-1002`) was delivered. So was a set that lacked a file which arrived during the run.
- **Two stray quotes in a kept column let real values through.** Under `id,kept,name`, the rows `C-1,"5 x,Ann` and `C-2,6",Bob` are one valid CSV row, so `Ann` and `C-2` were delivered in the kept cell.
- **A file with no header can get a real value into a message,** if a cell of its first row is a column's name. `Ann Lee,ann@example.com,email` gave `the plan has no treatment for the column "Ann Lee"`.
- **Restoring an older backup of the whole vault isn't noticed.** The next set gave a customer a second stand-in, beside the set that had the first. Removing `sets` to accept an older table does the same.
- **A moved date may become a placeholder.** With `1970-01-01` declared and `--keep-weekdays`, 14 of 1,000 people born a week later were delivered with that date.
- **Stand-ins are often other people's real ids:** 2,107 of those for the ids 1000 to 5999 were.
- **A kept `"NULL"` loses its quotes,** so a loader that reads a bare `NULL` as a null loses the text.
- **A `--staging` folder that anyone can write to gets only a warning,** and the set is delivered.

## 2027-01-08, a second review, of 752522f

Six more bugs, each seen in the built program, and numbered on from those above. The code hasn't changed since that review, so all twelve are open.

### What was tried, and held
- 1,800 generated months in 300 vaults, against a separate model. They had four levels of owners, each link in its own file, shuffled files and plans, guests, unknown owners and both options. Every exit code, join and shift agreed, and none of the 864 refusals changed the table.
- Files with bare CRs, UTF-16, Latin-1, a Ctrl-Z, an unnamed column, or an open quote before a million rows. Plans with each separator, every cell quoted or a repeated heading, and from a pipe.
- A delivery folder on another mount, names of 255 bytes or not in UTF-8, and low limits on file size and open files. With standard output closed or full, the set is delivered whole, and the exit code is 101.
- About 3,700 runs while another program kept opening the export's files to write. Each delivered its set, or said that a file was still being written.
- The ids 1 to 999,999 as `luhn` (22 s), and 400 date columns.

Not tried: another user's files, a full disk, and a crash reporter.

### Bugs, worst first
The plans have the same header as above, and each case starts with a new vault.

**7. A placeholder's day is moved if the plan writes it another way, which gives the shift away.** A spreadsheet may well rewrite a plan's `01/01/1900` as `1/1/1900`:

    *,id,identifier,customer,,,
    *,born,date,,id,MM/DD/YYYY,1/1/1900

    id,born            delivered as
    C-1,01/01/1900     M-0,08/05/1899
    C-1,02/29/1984     M-0,10/03/1983

- Right: a refusal, as there is when the plan says `1900-01-01`. NOTES.md stops the run for "a placeholder's day that's written another way than the plan has it".
- Seen: exit 0. The first row shows that the shift is -149 days, and so the second shows the real birthday (rule 13).
- The same happens with the placeholder `1/1/1900` and the cell `1900-01-01` in the default format, and with the placeholder `1900-01-01 00:00:00` and the cell `01/01/1900 00:00:00` in `DD/MM/YYYY`.

**8. Different ids become one number when a space stands before them.** The plan is `*,total,keep,,,,` and `*,id,identifier,customer,,,`. The file has a space after each comma: the header `total, id`, and the 99 rows `5, 1` to `5, 99`.
- Right: 99 different numbers. None of the ids has a needless zero or sign (rule 2).
- Seen: exit 0, and only 90 or 91 different numbers. In one run, id 1 became ` 3` and id 31 became ` 03`, which are one customer in an integer column.
- Right-aligned ids do the same: 1 to 999 loaded into SQLite as 901 different integers. So do thousands separators: among 1 to 5,000, `7` was delivered for `1`, and `0,007` for `3,064`.

**9. A placeholder with spaces around it can't be declared, even in quotes.** An export of fixed-width columns has such cells:

    *,customer,identifier,customer,,,"NULL  "
    *,order,identifier,order,customer,,

    customer,order     delivered as
    C-1001,501         Z-4294,548
    NULL  ,502         XITK  ,775

- Right: the cell is copied, or the plan is refused. README.md calls placeholders "cells to leave alone, exactly as they're written" (and see rule 10). It says that spaces are ignored only of patterns.
- Seen: exit 0, and the guest's order names a customer who doesn't exist.
- A blank date that's written as `" "` or `"  /  /    "`, and declared just so, stops the run with `expected a date … or a declared placeholder`. So that column's dates can't be moved at all.

**10. A plan's heading that ends in a line break is accepted, and its column is ignored.** A spreadsheet's cell may end so, and hardly show it:

    file,column,treatment,group,owner,format,"placeholders
    "
    *,id,identifier,customer,,,
    *,born,date,,id,,1900-01-01

- Right: the placeholder stays, as it does if the heading ends in a space, or the plan is refused, as it is if that's a no-break space.
- Seen: exit 0, with `C-1,1900-01-01` delivered as `Z-3,1900-08-15`, which shows the shift.

**11. Ordinary times of day stop the run.** The plan is `*,id,identifier,customer,,,` and `*,born,date,,id,,`, and the cell is `2026-01-05 9:30 am`.
- Right: the date moves, as it does before `9:30 PM`. README.md says "A time of day after it stays", and neither it nor NOTES.md limits how that's written.
- Seen: exit 1 with `expected a date as YYYY-MM-DD`, though the date is one. No format helps. The same goes for `09:30:00 GMT`, `09:30:00 CET`, ISO 8601's `09:30:15,250`, and `9:30 PM` with a narrow no-break space (U+202F).

**12. A plan for a whole large database takes minutes, however little data there is.** The export has 2,000 files, each with 50 columns and one row. The plan has "a row for every column of every file", as README.md asks.
- Right: a few seconds. The same export takes 0.6 s under a plan of 50 rows whose `file` is `*`.
- Seen: 120 s in the released program. With 1,000 files of 30 columns it took 10 s.

### For the owner to decide
Each of these was seen, and could hurt a user. None counts as a bug, since README.md and NOTES.md allow them.

- **A file that's sorted by date gives nearly every shift away.** A row's position tells its real date. With 5,000 January orders in date order, the delivered files and the month were enough to work out the exact birthdays of 971 of 1,000 customers, and of 999 with `--keep-weekdays`. README.md says that row order gets through, but not that it undoes the shifts. Should rows be shuffled, or the user be warned?
- **A date's placeholder holds only for its own column.** With `1900-01-01` declared for `born` but not for `left`, one row had it copied in the first and delivered as `1899-10-19` in the second, which shows the shift. Should that stop the run?
- **A date is nobody's even though its row names a known order,** if its owner's cell is empty and that file's `order` has no `owner` of its own. The orders file gave order 501 to C-1. Its shipment, three days later and with an empty `customer`, came out 440 days later.
- **A vault that's replaced by a copy of itself during a run loses that run's stand-ins.** The set was delivered with exit 0, and the next run gave the same customer another stand-in. A vault that was moved into the delivery folder during a run wasn't noticed either.
- **A staged file that's damaged during the run is delivered.** One that was emptied while the next was being written went out with 0 bytes, and repeating the run said `already delivered`.
- **Stand-ins may not fit the client's column types.** Of 1,000 ids from 1000000000 up, 888 became too large for a 32-bit integer. Of `1.0` to `999.0`, 950 became fractions. Only 30 of 1,000 version 4 UUIDs were still that under `hex`.
- **Invisible characters become visible ones.** The direction marks around a pasted phone number, and a soft hyphen in a name, became symbols such as `◈`.
- **`status` and `already delivered` succeed on a damaged table,** so a backup that was tried with them may still be of no use.
- **A pattern that fixes an IBAN's check digits is slow.** Every Portuguese IBAN starts with `PT50`. A million took 65 s with `PT50*`, and 2 s without it.
