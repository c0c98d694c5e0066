# Notes

## Open questions
None.

## Rules that must always hold
**Updates**
1. A note stays with its row's key, wherever that row has moved.
2. A published chart stays on the old data while anything that it points to has no match, or any of its claims would be false on the new.
3. An update never moves a note, a highlight or a claim to a row with another label, unless a person matched those rows.
4. An update never changes the unit of a chart's figures.
5. An update never reorders a line's points.
6. An update never drops a figure that one of the chart's claims compared.
7. A correction that a later upload contradicts, as README.md describes, moves no chart until someone has saved it again.
8. The charts that a dataset's update moves are saved together or not at all, each just as its own update would have left it, and no other chart changes.

**Tables**

9. A table can't be deleted while a chart uses it.
10. A stored table always reads as it did when it was uploaded, whatever options come later.
11. Row numbers are never taken for a key unless a reporter chose that column. The one exception is a column with the name of one of the last table's key columns, and an empty heading isn't a name.

**People**

12. Only an editor changes or deletes what is published, and only if they have seen it as it now is. It only changes to what they have seen.
13. Once a token has been ended, no request that finishes arriving afterwards changes anything with it.

## Other rules
**Who may do what**
- Everyone who's signed in sees everything, and may upload, correct, change or update any draft, and delete any table that no chart uses. Deleting the newest table undoes its upload.
- A reporter who deletes a published chart gets 403, whatever revision they send. Otherwise a `?revision=` that's empty or isn't a whole number gets 400, even for a draft.

**Reading a file**
- An empty `?separator=`, `?encoding=` or `?numbers=` is an unknown value. A `header` or `footer` of only spaces is empty.
- The five bytes that Windows-1252 leaves undefined are read as control characters, as a browser reads them.
- A skipped row may have stray quotes. If its first line has an even number of them, it ends with that line, and they never get the file refused. A separator between a pair of them doesn't end a cell, so `Source: "Jobs, 2026" survey` can be a footer. With an odd number, a quote that opens a cell and isn't properly closed gets the file refused.
- Each row of the table itself has to be strict CSV, with a cell for every column, even a dropped one. With a `header` or a `footer`, an empty row may have any number of cells.
- Dropped columns don't count toward the limits on columns and cells.

**Numbers and blanks**
- A number has up to 40 digits on each side of its decimal mark. With `plain`, it's written as in -4.5 or 1.2e6, and "1,234", "4%" and "<5" are words. A drawing's values keep their sign and exponent as written.
- A space between groups of digits, or beside a unit, is one space of any width, and not a tab or a line break. A flag is any text in square brackets that has no brackets of its own.
- An empty cell, NA, n/a, a dash and ".." are blank. Comparisons leave blanks out, and a drawing shows a gap.

**Keys**
- Without `?key=`, a dataset's later table is keyed by the columns with the last key's names, or else the only one that has more than half of the last table's keys. That one mustn't have the name of another of the last table's columns, and none of those may have had more than half of the keys too. If the key is unclear, the upload is refused.
- A key of several columns is written as "North / 2026", and each of them is checked for row numbers.
- The columns that `?key=` names keep the places that they had in the dataset's earlier key of that many columns. If there are several, that's the one that shares the most names, and then the newest. New names fill the other places in the order given, so a reporter who renames two of them has to list those in their old order.

**Matching**
- A chart is matched straight from its own table to the newest, whatever came between.
- Names and keys match if they differ only in case, spacing or underscores. Any run of spaces is the same as any other, but "NorthEast" isn't "North East". A table with two such names or keys is refused.
- A column whose name is gone is taken for a renamed one if more than half of its rows and of its different values, and at least three values, are unchanged, and neither column has another such match. That goes by the rows that are in both tables and weren't blank, and a value is unchanged if more than half of its rows are. Two names that both have digits, such as two years, only match that way if the digits are the same.

**Corrections**
- A correction can't move a row whose key is still there. Such a row is matched by its key, so correcting it to itself doesn't clear `row_changed`. A column's correction overrides its name, and that column is then never matched automatically.
- A correction still holds if a later upload respells what it points to.
- Saving corrections raises the revision of each chart on that table, even if they're the same.
- An editor who rewrites a chart onto a new table names its rows and columns directly, so corrections don't apply.

**Claims**
- Highest, lowest and average go by the rows that the chart shows. A tie isn't highest or lowest, and words make any claim that compares with them false. The average is the unweighted mean, and includes the claim's own row.

**The review and updates**
- A page of the review has up to 20 charts, and fewer if the tables are large.
- The review's changed values are compared as written, so 7.1 to 7.10 is a change. The `row` and `column` of a problem or a changed value are names, so they're never cut as a quoted cell is.
- A dataset's update ignores a listed id that isn't one of its charts on an older table, and if an id is listed twice, the last counts. It moves nothing if it has only a `table_id`, and gets 409 `stale_table` if the dataset has no tables.
