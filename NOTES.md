# Notes

## Open questions
None.

## What must always hold
1. The explained parts add up exactly to the change in a section's total, in whole grams.
2. An increase never hides a decrease. Both count toward reopening, and small edits add up from the sign-off.
3. Sorting rows or renaming a file reopens nothing. While a source keeps its name, that goes for any order, headings included. There are two limits, and either may reopen a section. A title that's sorted below the headings is a row. If a source is renamed and sorted at once, its signed rows above the headings are left out, and count as removals.
4. Losing a source file, as by deleting or emptying it, always reopens the sections that rely on it. That includes each section whose rows went with it, and never one that it gave nothing. Deleting a draft or a backup isn't a loss, and a signed row that was only there is a removal.
5. A section never shows as reviewed while one of its rows or files can't be read, and only a sign-off closes a reopened one.
6. A file that's still being written is never taken for the client's evidence.
7. A sign-off is never lost, overwritten or half saved, and the client's files are never changed.
8. `status` never exits with 0 while anything is left out, and all of it is in the worklist.
9. A table that's read through a layout gives exactly the figures and states that the same rows would in the standard form.
10. Nothing is guessed: a file that fits two layouts, or a number that doesn't fit its form, is never counted.
11. No change of layout alters a sign-off, closes a reopened section or goes missing from the history.
12. Adding, rewording or removing titles, within the limit, changes no figure or state, and an export with titles gives exactly the figures that it would without them. A title that passes for a row is treated as one, and so is left out.
13. A row above the headings is never passed over in silence. There are two limits. A damaged one may pass for a title, and so for a removal. Rows there count toward the 20 lines, and past those, a new file that isn't a .csv or .tsv file gets no warning.
14. A byte order mark at the start of a UTF-8 table changes no figure, state, warning or exit code.

## Other rules
- A row's emissions are rounded to whole grams, with halves away from zero, and a total is the sum of those.
- If a row's quantity and factor both change, the quantity's part is priced at the reviewed factor, and the rest is the factor's. Naming a different factor is a factor change.
- A row that changes its id or section is a removal and an addition. Changes to other columns, such as a date, aren't tracked.
- Movement is measured from the sign-off to the files as they are now, so an edit that's undone no longer counts.
- A section reopens when its movement equals its threshold or exceeds it, and never at no movement. A percentage is of the reviewed rows' sizes, so credits don't shrink it.
- A reopened section doesn't close if the client undoes the change.
- The list is ranked by mass, so a large section's 6% can come before a small one's 60%.
- The threshold is 5%, unless the auditor gives a share or a mass. A section keeps its threshold when it's signed again, unless a new one is given. One that has no rows left can be signed at zero.
- Numbers may be negative, and must be under a trillion, with at most 18 decimal places. Without a layout's `--numbers`, they may have an exponent, and no thousands separators. Any other puts its row in doubt. With `--times`, the limits hold for the cell, for N and for their product.
- A table can't be read if a column that it uses is there twice. Headings ignore case, even in letters such as Ä, and cells ignore the spaces around them. Ids, sections, factors, units and a layout's `--total` word are otherwise compared exactly.
- A row in doubt is left out of the figures, and so shows as a removal. Movement doesn't reopen a section while it's unclear, however large it is, so if it's undone before the row is mended, the history shows nothing.
- What's left out comes after the unread files in the worklist, in the warnings' order. A pipe or a device whose name ends in .csv or .tsv is left out too, since it can't be seen to be blank.
- White space includes Unicode's spaces, and a file with a UTF-16 or UTF-32 byte order mark can be blank.
- A byte order mark before any row is ignored too, since a tool that sorts lines takes it along.
- A section relies on each file that has given it a row or a factor since it was signed. A new file that repeats even one of a source's ids or factor names is taken for a draft, and isn't relied on. So it can replace its original, and removing it isn't a loss, even if it gave a signed section a row.
- A source is found under a new name if that file has more than half of the row ids or factor names that it had at the last check, or under its old name if it has any. Otherwise it's lost, so emptying a file loses it. If two sources fit one file, the closer fit gets it.
- A source that's merged into another source is lost, even if all its rows survive.
- A source that's found under a new name is still lost to a section if no file has any of the rows that it gave that section, or any of the factors that it gave the signed rows. That doesn't apply while the file at its old name has some of its rows, and isn't another source. The source has then been split, and a section goes on relying on that file if it has a row or a signed factor that the new one lacks, or if the section doesn't follow.
- A section follows a source to a new name if nothing but the name has changed. Otherwise it follows only if the new file has one of the rows or signed factors that the source gave it, and the file that's left at the old name lacks it.
- A source stays at its name, and a copy of it is a draft, if the copy repeats all the rows that it has kept, as an editor's backup does. Those have to be at least half of what it had, or of what it has now. With fewer, it's taken to have been renamed.
- Renaming a source to an ignored name loses it, and so does renaming it if the new file can't be opened.
- While the file at a source's path can't be read, its sections are unclear, and no copy stands in for it.
- A file with no headings at a source's path is that source, unless the source is found under another name. It doesn't count as found if it would be lost to any of its sections. If the file still has some of the source's rows, and the headings in a later row, another file stands in only if all the source's sections are then reviewed, so that a stale copy can't turn a sort into a reopening.
- A missing source leaves its sections unclear, and not yet reopened, while a file that's damaged or being written shows one of its rows, or a new file is being written and has no rows yet. There's no limit on how long that puts off a loss. If the source comes back first, its sections are judged by their movement, and the history shows no loss.
- A file that's damaged or being written puts a section in doubt if it shows one of that section's rows or a factor that they name, even if the section doesn't rely on it.
- A damaged row gives no figure, but still shows which row it is. With too many or too few cells it's counted from both ends, and if it isn't UTF-8 it's taken for Latin-1. A last line that's cut off shows nothing.
- A source that has lost its headings counts as damaged. Its rows are made out from whichever row has the most column names, with commas or else semicolons. Each layout is tried in the same way, with every separator, even one that's been replaced or removed. It counts if it makes out one of the source's rows, or is in force and fits a later row. The standard columns count on those terms too, or if no layout counts or finds more column names. If they're all in a later row, only they count. Any titles are made out as rows too.
- A source that's renamed before its headings are mended is lost, unless it then fits a layout with `--titles`.
- With `--titles`, a line is empty only if it has nothing but its line ending and any byte order mark. One of spaces or separators is a title, and a quoted title with a line break is two. A title may be of any length, and needn't be UTF-8.
- A row above the headings may span lines, and its warning gives the first. A line there whose quotes make no sense is split at every separator. Its number has to be valid under `--numbers` and `--times`, and only `--total` makes it a total line. If the file can't be read, its only warning says so.
- A source's signed factors are those that its sections' signed rows name. A signed row or factor belongs to the source that last had it, or if none has it now, to the file that it was signed in. While one is only above that source's headings, no copy stands in for the source. In a file that's new at its name, even a signed row there is only left out.
- A source that keeps its name isn't lost while one of its rows is above the headings.
- A file whose first row has the standard columns is a standard table, whatever is below. If a `--titles` layout's headings are on a line that has the standard columns, the file fits that layout, and is read as the standard table that it would be without its titles.
- While any layout has `--titles`, a file that's being written and has no more than 20 whole lines, apart from empty ones, could still become a table. So it's unread until it's finished, even if it's a log.
- A file whose headings fit a layout when they're taken for Latin-1 fits it, and can't be read, since it isn't UTF-8.
- `layout` refuses a blank heading or word, a fixed word where only a heading may go, `--total` in a factor layout, `--remove` with any option but `--by`, and a repeat of any option that takes a value, apart from `--id`, `--section` and `--factor`. Recording a layout again as it was is still a change in the history.
- Any file that can't be read gets a warning, and `status` exits with 1. While any file can't be read, `sign` needs `--seen`.
- Only what a check sees is recorded. A file that's removed and put back between two checks reopens nothing.
- Each sign-off's rows stay in audit/sign-offs/, even after a later one. If the ledger or a current sign-off is missing or can't be read, commands fail and don't start afresh.
- The ledger alone decides which sign-offs are in force and in the history, even if it's been restored from a backup. A new sign-off skips any number that has a file, so a restore or an interrupted `sign` can leave a gap in the history's numbers.
- If a check fails after the watcher has started, as on a full disk, it says so and tries again every 5 seconds.
