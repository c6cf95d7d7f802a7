# Notes

## Open questions
- **Does a reopened section close again if the client undoes the change?** The spec doesn't say. Here it doesn't: only a new sign-off closes it.
- **How large is "large enough to matter"?** Here it's 5% of the reviewed figure, unless the auditor gives a percentage or a mass at sign-off.
- **Is a file lost if it's merged into another source file?** Here it is, even if all its rows survive, since the spec says that losing a file always reopens.
- **Is "how far they've moved" a mass or a share?** Here the list is ranked by mass, so a large section's 6% can come before a small one's 60%.

## What must always hold
1. The explained parts add up exactly to the change in a section's total, in whole grams.
2. An increase never hides a decrease. Both count toward reopening, and small edits add up from the sign-off.
3. Sorting rows or renaming a file reopens nothing.
4. Losing a source file always reopens the sections that rely on it.
5. A section never shows as reviewed while its figures can't be worked out, and only a sign-off closes a reopened one.
6. A file that's still being written is never taken for the client's evidence.
7. A sign-off is never lost or half saved, and the client's files are never changed.
