# Reviews
Of the bugs below, 1 and 4 are open. The owner has accepted 3 as a limit, and the rest are fixed.

## 2027-01-07, after `--titles`
Tried on the built program: 20 and 21 titles, quotation marks in titles, titles that resemble rows, bare CR line endings, whole-file sorts, drafts, renames and losses, odd file names and cells, 300 nested folders, a pipe, a table and a ledger cut short, and the program's own output inside `sources/`. A watcher came through five sign-offs at once, 200 folder renames, a stalled upload and a loss. A million rows, whole or damaged, took 2 to 6 s a command, and 30,000 exports took 1 to 12 s.

Below, `/` separates a file's lines, and factors.csv has `grid,kWh,0.2` and `diesel,L,2.5`. Standard tables have the headings `id,section,quantity,unit,factor`. Exports use this layout:

```sh
evidence layout m --by Ann --titles --separator ';' --id Month --section =Power --quantity kWh --factor =grid
```

### Bugs, worst first
**1. Signing one section can cost another its sign-off, for a file that wasn't lost.**
- Input: fuel.csv has `1,Fleet,1000,L,diesel / 2,Fleet,200,L,diesel`. Sign Fleet. Copy the file to fuel-v2.csv, and add `1,Heat,50,L,diesel` to the copy. Sign Heat, move fuel-v2.csv over fuel.csv, and run `status`.
- Right: Fleet is reviewed, as it is if Heat isn't signed. Its rows are unchanged and never left fuel.csv, and NOTES.md says that a draft can replace its original.
- Seen: Fleet is reopened, with 0.000 kg moved and "fuel.csv was lost".
- A rename does it too, though SPEC.md says that one reopens nothing. fuel.csv has `1,Fleet,1000,L,diesel / 1,Heat,50,L,diesel`. Sign Fleet, rename the file to 2025.csv, and hold a new fuel.csv open for writing, with only its headings. Sign Heat with `--seen`, and close the file. Fleet is reopened in the same words. If Heat isn't signed, Fleet is reviewed.

**2. An ordinary title makes a good export unreadable, and keeps its section from being reopened or signed.**
- Input: p.csv is `Period;2026-01;2026-03 / Meter;Month;kWh / M1;2026-01;1000 / M1;2026-02;1000 / M1;2026-03;1000`. Sign Power, delete the row for 2026-01, and run `status`.
- Right: Power is reopened, with 200 kg moved and 400 kg now, and can be signed again. That's what happens without the title, and the ticket says that titles change no figure or state. NOTES.md excuses a title that can't be told from a sorted row, but this one was there at the sign-off and has no quantity.
- Seen: Power is unclear at 0 kg, with "p.csv can't be read: its first row isn't the headings". The history has no reopening, and `sign` refuses.
- The ticket's own `Account;4711;;` does the same, if ids are in the second column and row 4711 is removed.
- So does a new bill, with no row removed. Sign a p.csv that has 1000 kWh for each of 2026-01 and 2026-02, rename it to old.csv, and add a p.csv of `Previous bill;2026-02; / Meter;Month;kWh / M1;2026-03;10`. Power is unclear, and is reviewed once the title is cut.

**3. A sort turns a title into emissions, and reopens the section.**
- Input: with `--id Meter` in place of `--id Month`, p.csv is `Account;4711 / Meter;kWh / M1;1000 / M2;1000`. Sign Power, and sort the file in place with `LC_ALL=C sort -r`.
- Right: Power is reviewed, or unclear until the file is mended. Rule 3 in NOTES.md says that no order reopens a section, headings included. README.md and NOTES.md do say that such a title is taken for a row, but rule 3 makes no exception for it.
- Seen: the account number is counted as 4,711 kWh. Power goes from 400 kg to 1,342.2 kg, and is reopened.

**4. A no-break space beside a cell isn't ignored.**
- Input: sign Fleet with `1,Fleet,10,L,diesel / 2,Fleet,10,L,diesel`, and then put U+00A0 after the second `Fleet`.
- Right: nothing moves. NOTES.md says that cells ignore the spaces around them, and that white space includes Unicode's spaces. If the latter is only meant for blank files, it should say so.
- Seen: Fleet is reopened at half its total, and a second section is listed that also prints as `Fleet`.

### Gaps for the owner to decide
Each of these can hide a change from the auditor. The first five follow from README.md or NOTES.md.
- **A new row that's sorted above the headings vanishes.** Sign `Meter;Month;kWh / North;2026-01;1000 / South;2026-02;1000`, add `East;2026-03;99999`, and sort the file. 20 tonnes are missed with no warning. This is the open question in NOTES.md. A short table with other headings, above the layout's own, vanishes in the same way.
- **With `--total` and a fixed section and factor, any row with a blank id is a total line.** `M1;;99999` gets a warning, but isn't in the worklist.
- **A new .txt export with 21 titles gets no warning,** even beside one that's a source.
- **Deleting a draft isn't a loss.** A new file gave Fleet a row and repeated one of Heat's. Deleting it didn't reopen Fleet.
- **A short, open log puts off a loss** while any layout has `--titles`. With a one-line sync.log held open, removing fuel.csv only made Fleet unclear, and putting it back made Fleet reviewed again.
- **A unit can change a thousandfold with no movement,** if only the row or only its factor gives one. When the factor's goes from kWh to MWh, `explain` shows nothing and the fingerprint stays the same.
- **Ditto marks in a tab-separated export swallow a row.** If two neighboring rows end in a note of just `"`, the second is read as part of the first one's note. Three rows of 100 kWh gave 40 kg and not 60, with no warning.
- **A file that's cut inside its last number is read as an edit,** as from 2000 to 20. Under the threshold, the section stays reviewed.

These two cost the auditor work instead:
- **Renaming a sorted export before it's mended reopens its section.** The rows above the headings become removals, and `sign` then accepts the total without them.
- **An export that's emptied down to its titles isn't lost.** Its section is unclear and can't be signed, where an empty file would reopen it.

## 2027-01-07, a second look
Tried on the built program: splitting a source, backups beside an edited source, hard links, odd section names, the largest numbers, Windows-1252, line numbers, remaking a layout from `layouts`, and an older or edited `audit/`. These held up:
- A watcher, when `sources/` or `audit/` was replaced, the link was pointed elsewhere, or a hidden folder was moved in.
- 500 random changes to an export, whose four parts and movement matched exact fractions.
- Half a million garbled files, with no panic, and 300 sign-offs under a random kill timer, of which about 30 were killed.
- 100 sections that each rely on 8,760 files. A check took 2 s, and at most 10 s with all of them lost or unreadable.

File permissions are still untried, since this review also ran as root. The notation and factors.csv are as above, and the bugs' numbers go on from there.

### Bugs, worst first
Bugs 5 and 6 start alike. big.csv has `1,Fleet,1000,L,diesel`, and fuel.csv has `2,Fleet,10,L,diesel / 1,Heat,50,L,diesel / 2,Heat,50,L,diesel / 3,Heat,50,L,diesel`. Sign Fleet and Heat, and then copy Heat's three rows to a new heat.csv.

**5. After a source is split, deleting it can reopen nothing.**
- Input: cut Heat's rows 1 and 2 from fuel.csv, and overlook row 3. Run `status`, which reports the repeated id. Delete fuel.csv, and run `status` again.
- Right: Fleet is reopened with "fuel.csv was lost", as it is without the first `status`. SPEC.md and rule 4 say that losing a source always reopens. fuel.csv held a signed row that's now in no file, and the rule for drafts only excuses a new file.
- Seen: Fleet is reviewed, with 25 kg moved. There's no warning, and the exit code is 0.

**6. A source that's emptied down to its headings isn't lost, if another section's rows were moved out of it.**
- Input: leave only the headings in fuel.csv, and run `status`.
- Right: Fleet is reopened, by rule 4. NOTES.md also says that a source that's found under a new name is still lost to a section if no file has any of the rows that it gave that section. Fleet is reopened if fuel.csv is cut to 0 bytes instead, or if there's no heat.csv.
- Seen: Fleet is reviewed, with 25 kg moved. There's no warning, and the exit code is 0. It also stays reviewed if fuel.csv is overwritten with an unrelated table, `1,Ships,1,L,diesel`.

**7. Deleting a backup, or another file that gave a section nothing, reopens the section.**
- Input: fuel.csv has `1,Fleet,1000,L,diesel`. Sign Fleet, and remove the unused factor with `sed -i.bak /grid/d sources/factors.csv`. Run `status`, which says that diesel is in both files. Delete factors.csv.bak to mend that, and run `status` again.
- Right: Fleet is reviewed, as it is without the first `status`. Its row and factor never changed or left their files, and NOTES.md says that removing a new file that repeats a source's names isn't a loss.
- Seen: Fleet is reopened, with 0.000 kg moved and "factors.csv.bak was lost". A running watcher does the same by itself.
- A split does it with nothing repeated. fuel.csv has `1,Fleet,1000,L,diesel / 1,Heat,50,L,diesel / 2,Heat,50,L,diesel`. Sign Fleet, move Heat's rows to heat.csv, run `status`, and delete heat.csv. Fleet is reopened with "heat.csv was lost".
- It can break rule 3 too. Sign a fuel.csv of `1,Fleet,1000,L,diesel / 2,Fleet,200,L,diesel`, copy it to old.csv, add `3,Fleet,1,L,diesel` to fuel.csv, and run `status`. Delete old.csv, and `sort` the whole of fuel.csv. Fleet is reopened with "old.csv was lost", where without the backup it's only unclear.

**8. After the ledger is restored from a backup, the next `sign` overwrites another sign-off.**
- Input: Ann signs Fleet, and audit/ledger.json is backed up. A quantity changes, and Bob signs Fleet. Put the backup back, as you might if the ledger were damaged, and sign a new section, Heat.
- Right: Bob's sign-off stays on the disk, whether `sign` goes on or refuses. Rule 7 says that a sign-off is never lost, and NOTES.md says that each one's rows stay in audit/sign-offs/.
- Seen: Heat is signed with no warning, and its sign-off replaces audit/sign-offs/2.json, which was the only record left of Bob's.

### Gaps for the owner to decide
These can hide something from the auditor:
- **An activity table with a misspelled heading can pass for a factor table,** if it also has a `kg_co2e_per_unit` column. A new file of `id,section,qty,unit,factor,kg_co2e_per_unit / 3,Fleet,99999,L,petrol,2.3` left Fleet reviewed. 230 tonnes were missed, with no warning and exit code 0. In a source, the same slip counts as a loss, so the section stays reopened once it's mended.
- **A subtotal is counted as a row, even with `--total Summe`.** With `--id Meter --id Month`, two rows of 1000 kWh and `M1;Summe;2000` were signed at 800 kg and not 400, with no warning. That follows the rule that every id cell has to be the word or empty.
- **Until something is signed, a missing `sources/` is all clear.** Run `status` with Fleet unsigned, and move the folder away. `status` then says "There are no sections yet", empties the worklist and exits with 0.
- **An edited sign-off isn't noticed.** Replacing 1000 by 2000 in both fuel.csv and audit/sign-offs/1.json left Fleet reviewed at 5,500 kg, while `history` said that it was signed at 3,000.
- **Windows-1252 is taken for Latin-1,** so the dash in `Scope 1 – Fleet` isn't made out. That section stayed reviewed beside an unreadable file with a new row for it, though the file got its warning and the exit code was 1. Saving its source that way under a new name lost it.

These two cost the auditor work instead:
- **Correcting the id in a file of one row loses the file.** `INV-01` to `INV-001` moved 5 kg of the 150 allowed, and reopened Fleet with "bill.csv was lost".
- **A watcher that's suspended during a check holds up other commands,** even `history`, which says after 10 s that it's waiting for the lock.
