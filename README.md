# New Data Under Old Charts

This is an HTTP service for a newspaper's graphics desk, and it keeps its data in Postgres. When a publisher revises a table, it may rename the columns, reorder the rows or drop a region, and a chart's notes can end up on the wrong figures. The service matches the new table's rows and columns to the old one's, moves each chart's highlights and notes, and rechecks claims such as "highest". An editor then sees which charts are safe to update, and which need attention.

It uses a few words in its own way:
- A **dataset** is a series of **tables**, each of which is an uploaded CSV file that replaces the one before.
- A row's **key** is its cell in the column that tells the rows apart, such as a region's name. A key can also span several columns.
- A **chart** is on one table. Its **definition** says what to plot, and has its highlights, its notes and its **claims**, which are statements that the service can check. Every change to a chart raises its **revision**.
- A **reporter** uploads tables and works on drafts. Only an **editor** may publish a chart, or change, update or delete one that's published.

An editor should read [Problems that hold a chart back](#problems-that-hold-a-chart-back) and [What `safe` can't see](#what-safe-cant-see). [How sure it is](#how-sure-it-is) says what's proved and what's only tested. A programmer should start with AGENTS.md.

## Running it
The service needs Postgres 14 or later, and these examples use curl and jq. This builds it, and starts it in the background on a development database, which is kept in data/. The examples expect that database to be empty.

```sh
stet build
export ADMIN_TOKEN=$(openssl rand -hex 16)    # signs in the first editor
kit/bin/with-database tmp/main 2> server.log &
curl -s --retry 30 --retry-delay 1 --retry-connrefused -o /dev/null 127.0.0.1:8080/healthz
```

Stop it with `kill %1` when you're done. To use a database of your own, run `DATABASE_URL=postgres://localhost/charts tmp/main` instead. It listens on 127.0.0.1:8080, unless HOST or PORT is set. HOSTS lists the names that it answers to.

### Putting new data under a chart
First, upload a table and publish a chart on it. The chart has a note on the North, and claims that its rate is the highest.

```sh
api() { route=$1; shift; curl -s -H "Authorization: Bearer $ADMIN_TOKEN" "$@" "127.0.0.1:8080$route"; echo; }
upload() { api /datasets/1/tables -H 'Content-Type: text/csv' --data-binary @-; }

api /datasets --json '{"name": "Unemployment"}'
printf 'Region,Rate\nNorth,7.1\nSouth,4.0\nEast,5.2\nWest,4.4\n' | upload
api /charts --json '{"title": "Out of work", "table_id": 1, "definition": {
  "kind": "bar", "series": ["Rate"], "highlights": [{"row": "North"}],
  "annotations": [{"row": "North", "column": "Rate", "text": "The North leads, at {value}%"}],
  "claims": [{"row": "North", "column": "Rate", "is": "highest"}]}}'
api /charts/1/publish --json '{"revision": 1}'
```

Then a revision arrives, which renames both columns, reorders the rows and changes the North's rate. An upload moves no chart, since a person applies each update. So upload it, and ask for the review.

```sh
printf 'Area,Jobless rate\nEast,5.2\nWest,4.4\nNorth,7.4\nSouth,4.0\n' | upload
api /datasets/1/review
```

```json
{"table_id": 2, "items": [{
  "id": 1, "title": "Out of work", "is_published": true, "revision": 2, "on_table_id": 1,
  "status": "safe", "problems": [],
  "renamed_columns": [{"from": "Rate", "to": "Jobless rate", "by": "values"}],
  "renamed_rows": [], "rows_lost": 0, "rows_gained": 0,
  "changed_values": [{"row": "North", "column": "Jobless rate", "before": "7.1", "after": "7.4"}],
  "definition": {
    "kind": "bar", "series": ["Jobless rate"], "rows": "all", "highlights": [{"row": "North"}],
    "annotations": [{"row": "North", "column": "Jobless rate", "text": "The North leads, at {value}%"}],
    "claims": [{"row": "North", "column": "Jobless rate", "is": "highest"}]}}]}
```

The review says that the chart is `safe` to move to table 2. Rate was recognized as Jobless rate by its values, the chart loses and gains no rows, and the figure under its note goes from 7.1 to 7.4. `definition` is what the chart would become. To apply that, send back the `revision` and the `table_id` that the review showed. A page can then draw the chart from its drawing.

```sh
api /charts/1/update --json '{"revision": 2, "table_id": 2}'
api /charts/1/drawing
```

```json
{"title": "Out of work", "kind": "bar", "table_id": 2,
  "series": [{"column": "Jobless rate", "unit": null, "is_highlighted": false}],
  "rows": [
    {"key": "East", "label": "East", "values": ["5.2"], "is_highlighted": false, "notes": []},
    {"key": "West", "label": "West", "values": ["4.4"], "is_highlighted": false, "notes": []},
    {"key": "North", "label": "North", "values": ["7.4"], "is_highlighted": true,
      "notes": [{"column": "Jobless rate", "text": "The North leads, at 7.4%"}]},
    {"key": "South", "label": "South", "values": ["4.0"], "is_highlighted": false, "notes": []}]}
```

The North is now the third row. Its highlight and its note went with it, and the note has the new figure.

### Giving a reporter a token
An editor adds the account, and then gets it a token. The reporter sends that as their bearer token. It's only shown once, and asking for another ends it.

```sh
id=$(api /accounts --json '{"name": "Ann", "role": "reporter"}' | jq .id)
token=$(api "/accounts/$id/token" -X POST | jq -r .token)
curl -s -H "Authorization: Bearer $token" 127.0.0.1:8080/datasets; echo
```

## Problems that hold a chart back
A chart with any of these thirteen problems is `needs_attention` in the review, and stays on its old table, even if it's a draft. Its update gets 409, with the same `problems`. A chart *names* a row if it has a highlight, a note or a claim on it, or lists it in `only` or `except`. A name, a key or a label hasn't changed if it only differs in case, spacing or underscores.

If the file is at fault, upload a better one. The tables below give the other ways to clear each problem.

**Seven problems say that the chart doesn't fit the table.** Saving a chart gets 409 for these too. To change a chart so that it fits, edit the review's `definition`, and PUT it to `/charts/:id` with the chart's `title` and `revision`, and the new `table_id`.

| Problem | What it means | What clears it |
|-|-|-|
| `unmatched_row` | The chart names a `row` that has no match in the new table. | Correct the row to its new key, or take it out of the chart. |
| `unmatched_column` | The chart uses a `column` that has no match. | Correct the column to its new name, or have the chart use another. |
| `false_claim` | A claim isn't true. The problem has the claim, and its cell's `value`. | Change or remove the claim, and any words that rely on it. |
| `row_not_shown` | A highlight, a note or a claim is on a `row` that the chart leaves out. | Show the row, or remove what's on it. |
| `no_value` | A note's cell, at that `row` and `column`, is blank. | Move or remove the note. |
| `not_a_number` | A series has a word in a row that the chart shows. The problem has the first such `row`, and the `column`. | Upload with the right `?numbers=`, or leave that row out. |
| `empty_series` | A series has no number in any row that the chart shows. The problem has its `column`. | Plot another column, or show other rows. |

**Six say that something has changed, which only a person can judge.** Someone who has looked can *accept* the change, by the same PUT with the review's `definition` as it is. That puts the chart on the new table without comparing it with the old.

| Problem | What it means | What clears it |
|-|-|-|
| `no_matched_rows` | None of the rows that the chart shows on its old table has a match. That's nearly always the wrong file or the wrong key. | Upload with the right `?key=`, correct at least one of those rows, or accept it. |
| `row_changed` | A row that the chart names has another cell in the chart's `label` column, or in one of the old table's key columns, so its key may now mean another row. | Accept it if it's still the same row. Otherwise change the definition to name the right one. |
| `unit_changed` | A column that the chart plots, or has a note or a claim on, has numbers in both tables and another unit. | Accept it. No correction clears it. |
| `order_changed` | Two rows that a `line` chart shows on its old table have their matches in the opposite order. A drawing has its rows in the file's order. | Upload the rows in their old order, or accept it. |
| `comparison_incomplete` | A figure that `highest`, `lowest`, `above_average` or `below_average` compared is now blank, or its row has no match. It might have made the claim false. | Correct the row, if it was only renamed, or accept it. |
| `stale_correction` | The chart relies on a correction that was saved when another table was the newest, and the newest table contradicts it. | Save the corrections again, or accept it. |

Those six go by these rules:
- They skip any column that has no match. `row_changed` also skips a row that has no match, or that a correction matched, and new and lost rows don't count for `order_changed`.
- There's a `row_changed` for each cell that differs, with its `row` and `column` as the new table names them, and the cell `before` and `after`.
- A `unit_changed` has the new table's `column`, and the unit `before` and `after`.
- There's one `comparison_incomplete` for each column, with the new table's `column`. Its `rows_missing` counts the rows that the chart shows on its old table that had a number there, and now have no match or are blank.
- A `stale_correction` has an old `column` or an old `row` that the chart names. A column's correction is contradicted if it points to another name, though the newest table has the column's own. A row's is contradicted if its old and new cells in the chart's `label` column differ, unless that's one of the old table's key columns.

## What `safe` can't see
`safe` only means that the chart has none of those problems. A safe chart can still be wrong in each of the ways below. So before you update one, read the rest of its review: `renamed_columns`, `renamed_rows`, `rows_lost`, `rows_gained` and `changed_values`, which lists the changed cells under its notes and claims.

**The chart's words**
- Nothing checks the words of a title or a note, or a comparison that's only made there. State what they rely on as a claim.

**A column that holds another measure**
- A column whose name is gone is matched by its values if most of them are unchanged, and that needs no one's word. If Rate gives way to "Previous rate" and "Latest rate", it's matched to the previous one, and the chart keeps its old figures. Only `renamed_columns` shows that, and a correction to null rejects the match.
- Only different digits mark another period, so January can be taken for February, and "1/12/21" for "11/2/21".
- A corrected column may hold another measure in a later upload. That's only seen if its old name has come back.

**A key that means another row**
- Only the label and the old key's cells are compared. If a chart on a table of ranks has no `label`, or its label is the rank, its note follows the rank to another region.
- Some positions and ranks are taken for a key at their word. Those are numbers with a gap or a total row, a key that the reporter names, row numbers under the last key's name, whoever chose that key, and the key of a table that's already stored. To mend such a dataset, upload with `?key=` and put its charts on that table.
- A note can move between two rows that have the same label and key cells, such as two towns called Newport that swap ranks.
- An old key column that has no match isn't compared. So a note can move from a team to its opponent, if Team is dropped or renamed and `?key=` names Opponent. If From and To are both renamed, and `?key=` lists them the other way round, a note can move to the reverse route.
- A row that the chart shows but doesn't name isn't compared.
- A row that a correction matched isn't compared until a later upload. Even then, it may come to mean another place unseen, if the chart doesn't name it, has no `label` apart from its key, or the label is the same.
- Nothing shows whether the person who saved the corrections had looked at the newest table. Saving covers all of that old table's corrections.

**Rows that come, go or move**
- A missing region doesn't hold back a chart that never names it, unless a claim compared its figure, or every row that the chart shows is missing. The review only counts it in `rows_lost`.
- A new row such as Total is drawn, and joins any comparison. It can make a claim about the average true, with only `rows_gained` to show it.
- Comparisons leave out a row that was already blank or missing on the old table, and a new row that's blank. Such a blank may hide the highest value.
- A line can have a new row in the wrong place, such as May before January, or may already have been out of order.
- Only a line's order is checked. A bar chart of months is redrawn in the new order.

**Units and scales**
- Units in headings aren't seen. "Pay (£)" can be matched to "Pay ($)" by its values or by a correction, and neither has a unit. Nor is a change from pounds to thousands of pounds seen.
- Every flag is ignored, even one for a scale, so `£950 [k]` is higher than `£1.2 [m]`.
- A column's unit goes by all of its rows. If only a row that the chart leaves out keeps its `%`, there's no `unit_changed`.
- Words have no unit. A note on a column that isn't plotted can go from `7%` to `£7`, if either cell is a word. The review lists it in `changed_values`.

**A file that was misread**
- `1.250` is read as the options say, which is 1.25 with `plain` or `point`, and 1250 with `comma`. If only the option changes, the cell is written as it was, so it isn't among the `changed_values`.
- An option whose name is misspelled, such as `?number=` or `?keys=`, is ignored, and the upload is accepted.
- A footer with an unquoted separator, such as `Source: ONS, 2026`, has two filled cells, so it may be read as a row and drawn as a bar of 2026.
- A row with no figures that starts like the footer, such as `Sources of the Nile,`, ends the table. Only `rows_lost` and the table's `rows_skipped` hint at that.
- Of two tables in one file, `header` finds the first, even if it's last year's.
- A file that was cut short is accepted if it's still CSV, so 14.5 can become 1.
- With `windows-1252`, one byte that isn't UTF-8, even in a skipped row, has the whole file read that way. Zürich can then become `ZÃ¼rich`, which counts as one row lost and one gained.

## Matches and corrections
Rows are matched by their keys, and columns by their names or else their values. `GET /tables/:id/matches` shows what was renamed, unmatched and added between that table and the newest. To match something by hand, PUT corrections to the old table's `/tables/:id/corrections`, as in `{"rows": {"East": "Eastern"}, "columns": {"Rate": "Share", "Count": null}}`. Null means that a column is gone. Both routes get 409 `up_to_date` for the newest table itself.

Saving replaces all of the table's corrections and takes no revision, so it can undo someone else's with no warning. Corrections carry over to later uploads, unless one causes a `stale_correction`. Those that an earlier version of the service stored count as saved before the newest table came.

## Updating a dataset's charts together
Read every page of the review, and send back its `table_id`, with the `id` and `revision` of each chart to move. This goes on from the example above. It sends every `safe` chart, so only a person who reads review.json first would catch what `safe` can't see.

```sh
printf 'Area,Jobless rate\nEast,5.0\nWest,4.4\nNorth,7.6\nSouth,4.0\n' | upload

review() {
  after=
  while page=$(api "/datasets/1/review?after=$after"); do
    printf '%s\n' "$page"
    after=$(printf '%s' "$page" | jq -er '.next | values | @uri') || break
  done
}
review > review.json    # for a person to read

jq -s '.[0].table_id as $newest | {table_id: $newest, charts: [
    .[] | select(.table_id == $newest) | .items[] | select(.status == "safe") | {id, revision}]}' \
  review.json | api /datasets/1/update --json @-
```

That replies `{"table_id":3,"updated":[{"id":1,"revision":4}],"left":[]}`. The charts in `updated` are saved together or not at all, each as its own update would leave it, whichever older table it was on. `left` has the `id` and `reason` of each of the dataset's charts that's still on an older table, listed or not. Both are in order of id. If `table_id` isn't the dataset's newest table, the call gets 409 `stale_table`, and nothing moves.

| The first `reason` that fits | What it means |
|-|-|
| `limit_reached` | The call ran out of time before it looked at the chart |
| `needs_attention` | The chart has problems, which the review lists |
| `needs_editor` | It's published, and the caller is a reporter |
| `not_reviewed` | It isn't in `charts`. Leave a chart out to keep it where it is |
| `stale_revision` | It has been changed or corrected since that `revision`, so review it again |

A call has these limits:
- One call always does for 100 charts on tables of up to 400 rows. Past that, it stops once it has worked for 10 seconds, finishes the chart that it's on, and saves those that it has moved. It starts with the listed charts that the caller may move, and always gets through one. So send those of them that got `limit_reached` again.
- On a small server, 100 charts on tables of 400 rows take about a second or less. If each is on a different table of 500 columns, they take 6 to 20 seconds, and with 4 MB tables whose columns were renamed, 22 to 55 seconds have been measured. No call may take over 2 minutes. At 50,000 rows, a call gets through about 15 older tables, or about 75 of the largest charts on one.
- The body may have 500 KB, which is about 15,000 charts. A larger one gets 413.
- If a call keeps conflicting with other people's writes, those wait for it, for up to 15 seconds. They only wait a fifth of the time, so on a busy desk a call that takes longer, or a long one that comes soon after another, can get 503, with nothing saved. Send it again a minute later, or when the desk is quiet. With one person writing to the same dataset each second, a call on tables of 50,000 rows has taken 48 seconds, and that person waited up to 10.

## Reading a publisher's file
Say once how a dataset's files are written. An option that's left out is taken from the dataset's newest table, and a stored table always keeps its own.

```sh
api /datasets --json '{"name": "Claimants"}'
api '/datasets/2/tables?header=Region&footer=source&numbers=point' \
  -H 'Content-Type: text/csv' --data-binary @- <<'END'
Table 1: Out of work
Region,Rate,Claimants,,
North,7.1%,"41,000",,
South,4.0% [p],900,,
East,[x],"12,500",,
Source: statistics office
[p] provisional,[x] not available
END
```

That stores three rows and three columns, with `rows_skipped` 3, and the next revision needs no options.

| Option | Its values |
|-|-|
| `separator` | `comma` (the default), `semicolon` or `tab` |
| `encoding` | `utf-8` (the default) or `windows-1252`. A file that's valid UTF-8 is read as that either way |
| `header` | One heading. The headings are the first row with that cell, apart from case, spacing and underscores, and without one the upload gets 400. Rows above are skipped, and columns with no heading and no filled cells are dropped |
| `footer` | Some text. The table ends at the first row below the headings whose only filled cell starts with it, apart from case. That row and all below are skipped. With no such row, nothing is |
| `numbers` | `plain` (the default), or the decimal mark, `point` or `comma` |

An empty `header` or `footer` means none, and an unknown value gets 400. Skipped rows aren't stored, and only count toward the 5 MB, which is on the file as sent. `rows_skipped` leaves out empty ones. Refusals give the file's own line numbers.

With `point` or `comma`, a number may also have:
- Its whole part in groups of three, by the other mark throughout or by spaces. The first group has one to three digits, and doesn't start with 0.
- One of `%`, `£`, `$` and `€` before or after its digits, with or without a space. A sign comes first, as in `-£1,000`.
- Flags in square brackets at its end, which are ignored. So `5.2 [p]` is 5.2, and `[x]` is blank.

A column's unit is the one that any of its numbers has, or null. If they have different units, the cells with a unit are words. Claims and matching by values use the numbers, whatever their units, and a claim's own figure is plain. A drawing's `values` have a decimal point, and no grouping, unit or flags. Keys, labels, `{value}` and quoted cells stay as written.

### Keys and row numbers
A dataset's first table is keyed by its first column, and a later one like the table before it. `?key=` names the key column instead, and may be repeated for a key of several.

Row numbers make a bad key, since they pass to other rows when a table is revised. A column counts the rows if, in a table of n rows, its cells are exactly 1 to n, or exactly 0 to n − 1, in any order, in plain digits with no leading zeros. An upload that would be keyed by such a column gets 400 `unreadable_table`, with a `reason` that asks for `?key=`. Nothing is stored, and no other column is tried. The column is accepted if `?key=` names it, or if it has the name of one of the last table's key columns, apart from case, spacing and underscores. An empty heading isn't a name, so row numbers with none are only accepted if an empty `?key=` names that column.

## Routes
Each route needs a bearer token, apart from `GET /healthz`. Lists take `after` and `limit`, and have a `next` until the last page. A write may have an `Idempotency-Key`.

| Route | What it does |
|-|-|
| `POST /accounts` | An editor adds a `name` with the `role` of `reporter` or `editor` |
| `POST /accounts/:id/token` | An editor gets the account a new token, which ends its last, as under "Tokens" |
| `POST /datasets`, `GET /datasets`, `DELETE /datasets/:id` | Adds one by `name`, lists them, or deletes an empty one |
| `POST /datasets/:id/tables` | Uploads CSV, with the options under "Reading a publisher's file". `?key=` names the key column, and may be repeated. Columns that an earlier key had keep their order |
| `GET /datasets/:id/tables`, `GET /tables/:id` | Lists tables, newest first, or shows one's rows as they were written. Each has its `reading` and `rows_skipped` |
| `DELETE /tables/:id` | Deletes a table, or gives 409 with the `chart_ids` that use it |
| `GET /tables/:id/matches` | What was renamed, unmatched and added between this table and the newest |
| `PUT /tables/:id/corrections` | Matches rows and columns by hand, as under "Matches and corrections" |
| `POST /charts`, `PUT /charts/:id` | Saves a `title`, `table_id` and `definition`. PUT also takes the `revision` |
| `GET /charts`, `GET /charts/:id` | The list takes `table_id` and `is_published` |
| `DELETE /charts/:id` | Takes `?revision=`. A published chart gets 400 without it, and a draft doesn't need it. Any but the chart's own gets 409 `stale_revision` |
| `POST /charts/:id/publish`, `POST /charts/:id/unpublish` | For editors. Each takes the `revision` |
| `GET /datasets/:id/review` | Each chart on an older table, as `safe` or `needs_attention`, with its `problems`, renames, changed values and moved `definition`. It takes `is_published` |
| `POST /charts/:id/update` | Moves a safe chart. It takes the `revision` and the newest `table_id`, from the review |
| `POST /datasets/:id/update` | Moves safe charts together, as under "Updating a dataset's charts together". It takes the newest `table_id` and the `charts`, from the review |
| `GET /charts/:id/drawing` | The chart's rows, with their labels, values, highlights and notes, and the `unit` of each series |

| A definition's field | What it holds |
|-|-|
| `kind` | `bar`, `line`, `scatter` or `map` |
| `series` | The columns to plot. The other fields are optional |
| `label` | The column that labels each row, in place of its key |
| `rows` | `"all"`, `{"only": [keys]}` or `{"except": [keys]}` |
| `highlights` | A list of `{"row": key}` and `{"column": name}` |
| `annotations` | A list of `{"row", "column", "text"}`. `{value}` in the text stands for the cell |
| `claims` | A list of `{"row", "column", "is"}`, where `is` is `"highest"`, `"lowest"`, `"above_average"`, `"below_average"`, `{"above": n}`, `{"below": n}` or `{"equals": n}` |

### Sizes
A table may have 5 MB, 50,000 rows, 500 columns and 500,000 cells, and a name or a key 1,000 bytes. A chart may have 500 KB, 500 annotations and 50 claims. At those sizes a request takes a few seconds, and others on its core wait for it. Send updates of such charts one at a time, since a dozen at once can get 503, with nothing saved. An update can take a chart past 500 KB, by giving it longer names, and a PUT of its own definition then gets 413, so even its title can't be changed that way.

A cell has no size limit, and tables and drawings show it whole. A problem or a changed value quotes only its first 200 characters (code points), and then "…" if any were cut. Whole cells are compared, so `before` and `after` can look the same. A drawing repeats the cell for each `{value}` in its notes, and gets 507 past about 250 MB, which is 50 copies of a 5 MB cell, or a third as many if it came in Windows-1252 and tripled in size. That affects no other chart, and not the review.

Every `row_changed` cell is listed, and a page of the review gets 507 past about 250 MB. That takes hundreds of thousands of changed cells in named rows, with keys or headings near 1,000 bytes. Ask for a smaller `limit` then. One chart only comes near that alone if its key has hundreds of columns, and its update is then refused with 500.

### Tokens
A new token for an account ends its last. A write gets 401, and changes nothing, if its token was ended before all of the request had arrived. One that races with the ending either counts as coming before it, or changes nothing. So a long write that's already running may still be saved.

Ending a token doesn't end those that its holder got for other accounts. An editor can add accounts, and get a token for any, including account 1. So to shut an editor out, replace those too. `ADMIN_TOKEN` is only ended by changing that setting, which doesn't end a token that account 1 got here.

## How sure it is
NOTES.md lists the rules that must always hold, and this is how each is checked. *Proved* means that the compiler has shown it for every input, apart from the gaps below. *Tested* means that it held on the cases that were tried.

| Rule | How it's checked |
|-|-|
| 1. A note stays with its row's key. | It's proved for a key that's written the same in both tables. Which columns make up the key, and that a respelled key gets its match, are only tested. |
| 2. A chart stays on the old data while a reference is unmatched or a claim is false. | It's proved, for one chart's update and for a dataset's. |
| 3. An update never moves a note, a highlight or a claim to a row with another label, unless a person matched the rows. | It's proved. |
| 4. An update never changes a unit. | It's proved for a `%`, `£`, `$` or `€` in the cells of a chart that could be drawn on its old table. |
| 5. An update never reorders a line. | It's proved of the table's rows. That a drawing follows their order is only tested. |
| 6. An update never drops a figure that a claim compared. | It's proved. |
| 7. A contradicted correction moves no chart. | It's proved, given which table was newest when the corrections were saved. Recording that is only tested. |
| 8. A dataset's update saves its charts together, as their own updates would, and changes no others. | It's proved that it only asks to save the safe move of a chart that the caller listed. That they're saved together, and that nothing else changes, are only tested. |
| 9. A table can't be deleted while a chart uses it. | The database keeps this with a foreign key, and it's tested. |
| 10. A stored table always reads as it did. | It's proved that the same text, key and options give the same table. That those are saved and loaded unchanged is only tested. |
| 11. Row numbers aren't taken for a key. | It's checked on every upload, with a proof that no way of finding the key skips the check. Which columns count the rows is only tested. |
| 12. Only an editor who has seen a published chart changes it. | It's proved that the caller is an editor and sent the chart's current revision. Finding their role from their token is only tested. |
| 13. An ended token changes nothing. | It's checked on every write, in that write's transaction. Requests that race with the ending are only tested. |

The proofs share these gaps:
- They start from a table as it was read. Reading its rows, numbers and units, and what counts as a respelling, are only tested.
- They show that a chart follows its matches, but not that a match means the same thing. A `safe` chart can still be on the wrong row or column, as under "What `safe` can't see".
- They cover what the server asks the database to load and save. That the SQL reaches the right rows is only tested.
- They don't show that a request finishes.

The rest of this section gives the details.

**Proved, of matching.** A key here is a row's text, such as "North / 2026". Which columns make up each key, and in what order, is only tested.
- A note whose row's key is in both tables stays on that key, whatever the order of the rows and whatever corrections were made.
- A row is only matched to the same key, to a respelling of it or by a correction, and two rows or columns never become one. Every match is to something that the new table has.
- A corrected column goes where the reporter said, in any spelling, or stays unmatched. Any other column whose exact name is still there keeps it, unless a correction points to that name.
- A move loses and rewords nothing, and each reference goes to its match.
- `only` shows just the rows that it lists, and `except` all the others. If every reference has a match, a move neither hides nor reveals a matched row, and shows a new row unless the chart uses `only`.

**Proved, of the review and the update**
- The review compares each chart's own table with the dataset's newest, using the older table's corrections. It calls a chart safe exactly when all of these hold:
  - Every row and column that it names has a match, and so does at least one row that it shows.
  - It has no `row_changed`, `unit_changed`, `stale_correction`, `order_changed` or `comparison_incomplete` problem, as described above. Recording which table was newest when corrections were saved is only tested.
  - Its claims are true on the new table, and it can be drawn there.
- An update only saves a chart that's safe by that rule. It saves just that move, keeps the title, and uses the newest table, which has to be the one that the caller named.
- A dataset's update does the same for each chart that it saves, and never saves one that it has decided to leave. That it moves every chart that it should, gives the right `reason` for the others, and reports what it did, is only tested.
- So an update never moves a note, a highlight or a claim to a row whose label differs by more than a respelling, unless a correction names its row. A row's label is its cell in the `label` column, or else its key. Even a corrected row keeps its label, if that's from a column outside the old key, and the correction was saved for another table.
- Nor does an update change the unit of a series, of a column that a claim is about, or of a column where a note goes from one number to another. That's for a chart that could be drawn on its old table, and for a `%`, `£`, `$` or `€` in its cells. A unit in a heading isn't seen, nor is a change from pounds to thousands of pounds.
- Nor does it put two of a line's rows in the opposite order. That a drawing follows its table's order is only tested.
- Nor does it drop a figure that a claim compared. Each row that the chart showed with a number in that column is still shown, with a number.
- `rows_lost` counts the chart's rows that have no match, and `rows_gained` the new rows that it would show. The review lists the renames of just the rows and columns that the chart names.
- `changed_values` has every matched cell under a note or a claim whose text has changed, and quotes its old and new text.
- Claims are judged by exact arithmetic, with blanks left out. Two rows that a chart shows are never both highest, or both lowest, in one column.
- A definition is only saved with a table that has every row and column that it names, and on which its claims are true.

**Proved, of who changes a chart**
- Only an editor can rewrite, update or delete a published chart. Finding the caller's role from their token is only tested.
- A rewrite saves what was sent.
- A chart is only rewritten, updated, published, unpublished or deleted if the caller sent its current revision. The exception is that a draft may be deleted with no revision.
- Saving corrections always asks the database to raise the revisions of that table's charts.
- Apart from those and adding a draft, the compiler lets no code outside src/access.stet write to a chart.

**Proved, of the drawing**
- Its rows come from the chart's own table, and are just those that the chart shows.
- A row's values come from its own cells, with a gap for a blank. With `plain`, a value is its cell as written. That each value is under the right series, and how other numbers are rewritten, are only tested.
- A row has just the highlight and the notes that name its key, with its own cell for `{value}`.
- Each series has its own column's unit.

**Proved, of an upload:** reading its text again, with the same key and options, gives the same table. That the text, key and options are saved and loaded unchanged is only tested.

**Checked on every upload,** with a proof that no way of finding the key skips the check: a column that counts the rows is only part of the key if `?key=` names it, or if it has the name of one of the last table's key columns. An empty heading isn't a name.

**Checked on every write,** in its own transaction: the caller's token hasn't been ended. A statement can only get rows to write to from a caller who has passed that check.

**Checked on every reply,** by a type: a cell that a problem or a changed value quotes has at most 201 characters.

**Kept by the database,** and tested: a table can't be deleted while a chart uses it, and a chart can't change unless its revision rises.

**Only tested**
- *On every route, including new ones:* that a token is needed, that a write is refused if its token ends while it's arriving, which writes a reporter is refused, and that the others leave published charts alone. A new route that writes fails the tests until src/access.tests lists it.
- *Against plain models, on random cases:* matching a column by a correction, a respelling or its values, finding a revision's key, which cells are listed as `row_changed` and which columns as `unit_changed` or `comparison_incomplete`, the count in `rows_missing`, which corrections are listed as stale, that `changed_values` has nothing extra, and a drawing's labels and order. The whole server is compared with one too, which checks that the SQL loads and saves the right charts and tables, that each table keeps its options and passes them on, that the review and a dataset's update list the right charts, and that valid requests are accepted.
- *By examples and generated inputs:* reading CSV, Windows-1252 and numbers, which rows are skipped and which columns dropped, a column's unit, what counts as a respelling, that a respelled or corrected row gets its match, the order of a key's columns, which columns count the rows, that other uploads are accepted, which other `problems` are listed, a drawing's list of series, a dataset's update that runs out of time, that its charts are saved together whatever fails, and requests that race. So is that tokens aren't stored or logged, and that a refusal doesn't log the data that it quotes.
