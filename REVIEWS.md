# Reviews

## 2027-01-08, of 9a5425f

Six bugs, each seen in the built program. None is fixed yet.

### What was tried, and held
- Weekdays in all 21 date formats, at the years 2 and 9998, on leap days and with times. Runs with the option and without it on one vault, and a vault from the version before.
- 40 rounds of two runs at once, killed at random and then resumed. A file replaced during a run, a table that's cut short, older or a link, and `--staging` paths that reach the delivery folder by links and `..`.
- Random CSV files of awkward characters, read back by another CSV reader (but see bug 6). Damaged files, odd file names, and a delivered set as an export. No character outside ASCII causes a panic.
- A million ids that fill their shapes (17 s), all four-letter names, 100,000 Luhn numbers and IBANs against separate checks, 500 patterns, 5,000 files, 1,601 columns and a cell of 5 MB.

Not tried: another user's files, other mounts, a crash reporter, and moving a folder during a run.

### Bugs, worst first
Unless it shows its own, each plan has the header `file,column,treatment,group,owner,format,placeholders`, and each case starts with a new vault.

**1. A customer's dates move apart, with no warning, when a row has an empty owner cell and a new id under it.** The plan and the file:

    *,customer,identifier,customer,,,
    *,order,identifier,order,customer,,
    *,parcel,identifier,parcel,order,,
    *,placed,date,,order,,

    customer,order,parcel,placed       delivered as
    C-1,501,P-1,2026-01-05             K-5,752,K-1,2025-08-13
    C-1,,,2026-01-05                   K-5,,,2025-08-13
    C-1,,P-2,2026-01-05                K-5,,Q-2,2026-12-02

- Right: three equal dates, or a refusal. Each row names C-1 and no other customer, and SPEC.md preserves the intervals between a customer's dates.
- Seen: exit 0, with the third date 476 days from the others. The dates part with `--keep-weekdays` too, and if `placed` is owned by `parcel`.

It also happens across months, to an order that the vault knows:

    *,customer,identifier,customer,,,
    *,order,identifier,order,customer,,
    *,invoice,identifier,invoice,customer,,
    *,placed,date,,customer,,

                customer,order,invoice,placed      delivered as
    January     C-1,501,,2026-01-05                S-3,888,,2025-09-11
    February    ,501,,2026-01-05                   ,888,,2025-09-11
    February    ,501,I-9,2026-01-05                ,888,S-5,2026-03-10

Order 501 should be placed on one day, since "an empty cell never takes an order's owner away". NOTES.md has such a date follow the other cells only "if they agree", but no cell in either case leads to a second customer.

**2. A plan's placeholders under an empty heading are ignored, which gives the shift away.**

    file,column,treatment,group,owner,format,
    *,id,identifier,customer,,,
    *,born,date,,id,,1900-01-01

    id,born            delivered as
    C-1,1900-01-01     L-1,1900-03-07
    C-1,1984-02-29     L-1,1984-05-04

- Right: the plan is refused, as it is when that heading is misspelled. NOTES.md lets a plan leave headings out, or have other columns, but not both.
- Seen: exit 0. The first row shows that the shift is 65 days, and so the second shows the real birthday (rule 13).

**3. A column of initials outside ASCII can't be converted.** The plan is `*,name,name,p,,,`, and the column holds the 24 Greek capitals, `Α.` to `Ω.`.
- Right: each gets another Greek capital, as `A.` to `Z.` each get another of theirs. README.md refuses a run only "if no stand-in can obey every rule".
- Seen: exit 1 at the 18th, with `the group p has no stand-in of this shape left`. The same happens at the 33rd Russian capital, and at the 24th of `ÁÀÂÄÅÆÇČĎĐÉÈÍİÎŁĽÑÓÖØŘŚŠŞÚÜŽŻ`, one to a row.

**4. `--keep-weekdays` is refused for a customer who has never had a date moved.**

    *,customer,identifier,customer,,,
    *,order,identifier,order,customer,,
    *,email,name,email,customer,,
    *,placed,date,,customer,,

                                  customer,order,email,placed
    January, without the option   C-1,,a@b.c,
    January, without the option   ,501,a@b.c,2026-01-05
    February, with it             C-1,502,a@b.c,2026-02-02

- Right: February is delivered on a Monday. January's only date is a guest's order, which is nobody's, and NOTES.md has a shift drawn "by the first run that has a date that needs it".
- Seen: in 18 of 20 new vaults, exit 1 with `an earlier run has fixed this date's shift`, and the advice to drop the option or start a new vault. With another e-mail address for the guest, all 20 were delivered.

**5. Letters in everyday names become geometric symbols.** The plan is `*,name,name,p,,,`.
- Right: letters. NOTES.md says that letters outside ASCII stay in their script or become accented Latin letters. Unicode counts `ー` (U+30FC), `ʼ` (U+02BC) and `ʻ` (U+02BB) as letters.
- Seen: `ルーシー` became `ニ◯ゾ◶`, `Марʼяна` became `Амо▶бгг`, and `Kaʻiulani` became `Em○micola`. A field that takes only letters accepts the real names and rejects these.

**6. A file with one column is taken for comma-separated, even in an export that uses semicolons.** The plan is `*,id,identifier,c,,,` and `*,name,name,p,,,`. One file has the header `id;name`, and the other just `name`.
- Right: both files convert, and read back with the export's separator, as NOTES.md says.
- Seen: the cell `"Lee; Ann"` became `"Cek; Osu"` in the first file, but lost its quotes in the second. Read with semicolons, that's two cells, which no longer join. The cell `Lee, Ann`, which needs no quotes there, stops the run with `a row has a different number of cells than the header`.

### For the owner to decide
Each of these was seen, and could hurt a user. None counts as a bug, since README.md and NOTES.md allow them.

- **A set's month narrows the 104 shifts to a handful.** The example names its sets `2026-01` and `2026-02`. With `--keep-weekdays` and five random January orders each, the month left just one possible shift for 470 of 1,000 customers, and never more than five. That shift also reveals their birthday. Without the option it was 18 of 1,000. Should README.md say so?
- **One run without `--keep-weekdays` can cost a client their vault.** That's so even if it's stopped by Ctrl-C after the save, with nothing delivered. And one guest's date in such a run will usually bar the option for every later guest. Should the vault remember the choice?
- **A date's placeholders aren't remembered.** When the second month's plan dropped `1900-01-01`, it was delivered as `1900-04-22`, which shows the shift. Should that be refused, as for a group's placeholders?
- **A slip in the plan can still part dates or break joins in silence.** With dates owned only by orders, and no owner for those, one customer's two orders of one day came out 72 days apart. A later plan that dropped the order's `owner` hid a change of hands, and put two equal dates of one row 477 days apart. Renaming the group `customer` to `Customer` gave the customer a new stand-in and shift.
- **A set may be incomplete.** A file cut inside its last cell (`C-10` for `C-1002`) was delivered. So was a set that lacked a file which arrived during the run.
- **Two stray quotes in a kept column let real values through.** Under `id,kept,name`, the rows `C-1,"5 x,Ann` and `C-2,6",Bob` are one valid CSV row, so `Ann` and `C-2` were delivered in the kept cell.
- **A file with no header can get a real value into a message,** if a cell of its first row is a column's name. `Ann Lee,ann@example.com,email` gave `the plan has no treatment for the column "Ann Lee"`.
- **Restoring an older backup of the whole vault isn't noticed.** The next set gave a customer a second stand-in, beside the set that had the first. Removing `sets` to accept an older table does the same.
- **A moved date may become a placeholder.** With `1970-01-01` declared and `--keep-weekdays`, 14 of 1,000 people born a week later were delivered with that date.
- **Stand-ins are often other people's real ids:** 2,107 of those for the ids 1000 to 5999 were.
- **A kept `"NULL"` loses its quotes,** so a loader that reads a bare `NULL` as a null loses the text.
- **A `--staging` folder that anyone can write to gets only a warning,** and the set is delivered.
