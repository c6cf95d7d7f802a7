# Notes

## Open questions
None.

## What must always hold
README.md defines the terms, and its limits are the only exceptions.
1. The explained parts add up exactly to the change in a section's total, in whole grams.
2. An increase never hides a decrease. Both count toward reopening, and small edits add up from the sign-off.
3. Sorting rows or renaming a file reopens nothing. While a source keeps its name, that goes for any order, headings included.
4. Losing a source always reopens the sections that rely on it. That includes each section whose rows went with it, and never one that it gave nothing.
5. A section never shows as reviewed while one of its rows or files can't be read, and only a sign-off closes a reopened one.
6. A file that's still being written is never taken for the client's evidence.
7. A sign-off is never lost, altered, overwritten or half saved, and no change of layout goes missing from the history. The client's files are never changed.
8. `status` never exits with 0 while anything is unreadable or left out, and all of it is in the worklist. A row above the headings is never passed over in silence.
9. The same rows give the same figures and states, in the standard form or through a layout, and below any titles that the layout allows. A byte order mark before any row changes no figure, state, warning or exit code.
10. Nothing is guessed: a file that fits two layouts, or a number that doesn't fit its form, is never counted.

## Other rules

### Figures and movement
- A row's emissions are rounded to whole grams, with halves away from zero, and a total is the sum of those.
- If a row's quantity and factor both change, the quantity's part is priced at the reviewed factor, and the rest is the factor's. Naming a different factor is a factor change. A new id or section is a removal and an addition.
- Movement is measured from the sign-off to the files as a check sees them. An edit that's undone no longer counts, and nor does a file that's removed and put back between checks.
- No section reopens at a movement of zero. A percentage is of the reviewed rows' sizes, so credits don't shrink it. The list is ranked by mass, and not by percentage.
- A row that can't be worked out shows as a removal, but no movement reopens a section while it's unclear.

### Files, cells and numbers
- A file or folder is ignored if its name begins with a dot, ends in ~ or looks like #name#.
- What's left out changes no state or figure, and doesn't stop `sign`. It comes after the unread files in the worklist, in the warnings' order.
- The endings .csv and .tsv may be in any case. A pipe or a device with one is left out, and a blank file only gets a warning. Blank means nothing but white space, including Unicode's, and any byte order mark, including UTF-16's and UTF-32's.
- A table can't be read if a column that it uses is there twice. Headings ignore case, even in letters such as Ä, and cells ignore the ASCII spaces around them. Ids, sections, factors, units and the `--total` word are otherwise compared exactly.
- Numbers may be negative, and must be under a trillion, with at most 18 decimal places. With `--times`, that goes for the cell, N and their product. Without `--numbers`, they may have an exponent and no marks between thousands. With it, they have no exponent, and any marks group the whole part in threes, with no leading zero.

### Following a source
- A section relies on each file that has given it a row or a factor since it was signed, apart from a draft. So a draft can replace its original.
- A source is found under a new name if that file has more than half of the ids or factor names that it had at the last check, or under its old name if it has any, even above the headings. If two sources fit one file, the closer fit gets it, so a merge loses the other. Renaming a source loses it if the new name is ignored or can't be opened.
- A section follows a source to a new name if nothing else has changed, or if the new file has a row or a signed factor that the source gave it and the file at the old name lacks. If no file has any of those, the source is lost to that section, unless it has been split.
- A source has been split if the file at its old name still has some of its rows, and isn't another source. A section goes on relying on that file if it doesn't follow, or has a row or a signed factor there that the new one lacks.
- A copy that repeats all the rows that a source has kept is a draft, as an editor's backup is. Those rows have to be at least half of what the source had, or of what it has now. With fewer, the source is taken to have been renamed.

### Files that can't be read
- While the file at a source's path is damaged or being written, its sections are unclear, and no copy stands in for it. Any such file also makes a section unclear if it shows one of its rows, or a factor that they name.
- A missing source isn't lost while such a file shows one of its rows, or a new file is being written and has no rows yet. Its sections are unclear for however long that lasts.
- A damaged row still shows which row it is. With too many or too few cells it's counted from both ends, and if it isn't UTF-8 it's taken for Latin-1, as headings are. A last line that's cut off shows nothing.
- A source has lost its headings if the file at its path is neither blank nor a table, as after a sort, a misspelling or the removal of its layout. It counts as damaged, and is lost if it's renamed while it still isn't a table. But if it's found under another name, and isn't lost to any of its sections there, the old name is like any other file's. Where that file still has some of its rows, and the headings in a later row, all its sections must then be reviewed too, so that a stale copy can't turn a sort into a reopening.
- Such a file's rows, and any titles, are made out from whichever row has the most column names. The standard columns are tried with commas or else semicolons, and only they count if they're all in a later row. Otherwise every layout that there has been is tried too, with every separator. Each way counts if it makes out one of the source's rows, or is in force and fits a later row. The standard columns also count if no layout counts or finds more names.

### Layouts, titles and rows above the headings
- `layout` refuses a blank heading or word, a fixed word where only a heading may go, `--total` in a factor layout, a `--times` that isn't positive or goes with a unit column, `--remove` with any option but `--by`, and a repeat of any option that takes a value and doesn't join cells. Recording a layout again as it was is still a change in the history, and a running watcher uses any change at once.
- A file whose first row has the standard columns fits no layout. If a `--titles` layout's headings are on a later line that has them, the file fits, and is read as the standard table that it would be without its titles.
- With `--titles`, the headings are the first line that has them all. Titles get no warning, may be of any length and needn't be UTF-8. Empty lines don't count toward the 20, but a line of spaces or separators does, and a quoted title with a line break is two. So while any layout has `--titles`, a file with no more than 20 such whole lines could still become a table, and is unread while it's being written, even if it's a log.
- `explain` and the warnings give the file's own line numbers, or a row's first if it spans several. `explain` gives plain numbers, after `--times`.
- Above the headings, a line whose quotes make no sense is split at every separator. A row's number has to be valid under `--numbers` and `--times`, and only `--total` makes it a total line. If the file can't be read, its only warning says so.
- A source that has kept its name counts as damaged while one of its signed rows, or a factor that its sections' signed rows name, is above the headings and not below too. That row or factor belongs to the source that last had it, or if none has it now, to the file that it was signed in. Any other row there is only left out.

### The records
- A section keeps its threshold when it's signed again, unless a new one is given. One that has no rows left can be signed at zero.
- If `sign` or `layout` meets an error once its change is saved, the error says that it's saved.
- Each sign-off has its own file in audit/sign-offs/. audit/ledger.json alone decides which are in force and in the history, even if it's been restored from a backup. A new sign-off skips any number that has a file, so the numbers can have gaps.
- If the ledger or a current sign-off is missing or can't be read, commands fail and don't start afresh.
- If a check fails after the watcher has started, as on a full disk, it says so and tries again every 5 seconds.
