# standin

Turns a client's CSV exports into test data. Names and identifiers get invented values of the same shape, and each customer's dates move by one secret number of days. The files still join, from month to month and after any crash. It's for Linux.

## Running it

    stet release -o out/standin

    mkdir -p tmp/delivery
    out/standin init --vault tmp/vault
    out/standin convert example/january --set 2026-01 --plan example/plan.csv --vault tmp/vault --delivery tmp/delivery
    out/standin convert example/february --set 2026-02 --plan example/plan.csv --vault tmp/vault --delivery tmp/delivery
    out/standin status --vault tmp/vault

A row such as the first below comes out like the second, in tmp/delivery/2026-01/customers.csv.

    C-1001,Margaret O'Neil,m.oneil@example.com,29/02/1984,"Ring first, ask for Peggy"
    M-0942,Ubuzupel H'Huka,p.demaf@pihopup.hiz,09/05/1983,

- **The vault** is a private folder that holds the substitution table. Make one for each client, and back all of it up after each run. It has the real values in it, unencrypted, so guard it as you do the exports.
- **A run** reads the whole export, saves the table, writes the files in a staging folder, and moves them to the delivery folder by one rename. If it's stopped, run the same command again, and it keeps the files that it had finished.
- If the delivery folder is on a different disk from the vault, add `--staging DIR`, with a folder on the delivery folder's disk but outside it. Only converted files go there.
- It exits with 1 if it refuses the plan, the data or the folders, 2 for a wrong command line, and 3 if a file can't be read or written.

The table is held in memory, and the files aren't. Five million rows (144 MB) with 5.5 million different values took 34 s and 1.3 GB.

## The plan

The plan is a CSV file with a row for every column of every file, like [example/plan.csv](example/plan.csv).

| Heading | What to write |
|-|-|
| `file` | The file's name, in which `*` and `?` are wildcards. |
| `column` | The column's name. |
| `treatment` | One of those below. |
| `group` | For `name`, `identifier` and `hex`: a word of your choice. Columns that have to join share a group, which keeps its name from month to month. |
| `owner` | The column that says whose date or value this is. It has the same `file`, and a group. |
| `format` | For a date: `YYYY-MM-DD` unless you say. The year, day or month comes first, with `-`, `/`, `.` or nothing between, as in `DD.MM.YYYY`, `M/D/YYYY` or `YYYYMMDD`. |
| `placeholders` | For a date: cells to leave alone, such as `NULL\|1900-01-01`. Declare them all, since shifting a date that everyone knows gives the shift away. |

| Treatment | What it does |
|-|-|
| `identifier` | Replaces letters with letters and digits with digits. Length, case, spaces and punctuation stay. |
| `name` | The same, but pronounceable where possible. It suits e-mail addresses too. |
| `hex` | The same, but A to F stay among A to F, as a UUID needs. |
| `date` | Moves the date by its owner's shift, 1 to 364 days either way. A time of day after it stays. |
| `blank` | Empties the cell. Use it for free text. |
| `keep` | Copies the cell. |

A file needn't name the customer. In the example, a shipment's date is owned by its order, and the orders file says that each order is owned by a customer, so the date moves with that customer's. Without that second `owner`, each order would get a shift of its own.

This doesn't make the data anonymous. File names, headers, row order, shapes, intervals and kept columns all remain, and may be enough to recognize someone.

## What's proved, and what isn't

Proved, for every input:
- Reading an export never changes or drops a stand-in or a shift that's in the table.
- In a table, and in any that grows from it, two values of a group have the same stand-in exactly if they're equal.
- A header is accepted only if the plan has a treatment for each column. Each cell of a converted row is what that treatment and the table say.
- Two dates moved by the same shift stay the same distance apart, and no date stays where it was.
- Rows are converted only with a table that the vault has loaded, or has saved with a sync.
- A set is moved to the delivery folder only after the vault was found to be outside it, and the staged files to have the export's names and no others.

Those two checks are made on every run. So are the checks that the vault is private and undamaged, and that no file changed while it was read.

Only tested:
- That a stand-in has its value's shape and differs from it, and that one is found even when ids fill their shape.
- Reading and writing CSV, plans, dates and the saved table, and finding a date's customer.
- Resuming, and what a failure leaves on the disk. Simulations try a kill, a power cut, a failing disk and a second run at each file operation, and test/kills.py kills the real program.
