# Reviews

## 2027-01-08, of fb4e9a1
**No bug found.** I read the code, and tried these through the built server:
- README.md's scripts, odd files (byte-order marks, stray quotes, UTF-16, NULs, two tables in one), 40 spellings of a number in each notation, odd claim figures, ties, strangers, and reused idempotency keys.
- A minute of uploads, deletions, drawings and rival updates, on three datasets of 100 published charts. There were 12,000 moves, none made twice, and no 5xx. Every note that was drawn was on its row.
- A dataset's update of 15,000 charts (3 s), and of 45 tables of 50,000 rows, alone and among other writes. After `kill -9` in the middle of one, nothing had moved, and the retry worked.

One of README.md's timings is low. It gives 6 to 20 seconds for 100 charts on different tables of 400 rows and 500 columns. With 4 MB tables and their columns renamed, I saw 22, 38 and 55 seconds. All 100 moved each time.

### For the owner to decide
Each of these follows README.md or NOTES.md, but could hurt a user. ` | ` ends a line of a file. In 1 to 8, the review said `safe`, and a dataset's update moved the published chart. README.md's script sends every `safe` chart, so only a person who reads the whole review would catch one.

1. **Should a column that's matched by its values need someone's word?** A chart plots Rate and claims that North is highest, on `Region,Rate | North,7 | South,4 | East,5`. Upload `Region,Previous rate,Latest rate | North,7,3 | South,4,6 | East,5,8`. It moves to Previous rate, so it's up to date with last month's figures, though North is now lowest. January also went to February, and "Pay (£)" to "Pay ($)". Only `renamed_columns` shows it.
2. **Should a note be held back when another cell shows that its row is another place?** A note is on row `1` of `,Region,Rate | 1,North,7 | 2,South,4 | 4,East,5`, with no `label`. Upload `,Region,Rate | 1,South,8 | 2,North,4 | 4,East,5`, and it's on South. A gap in the numbers, or a total row, gets them taken as the key without `?key=`. Notes also moved between two Newports that swapped ranks, from a team to its opponent with `?key=Opponent`, and to the reverse route when From and To became `?key=Dest&key=Origin`.
3. **Should a correction lapse when a later upload contradicts it?** Correct Rate to Share, and then upload a table that has Rate again, beside a different Share. The chart plots Share, and `At 7` becomes `At 50`. Likewise, correct the code `a` to `x` for North, and then upload a table where `x` is labeled West. North's note goes to West.
4. **Should a change of `?numbers=` hold a chart back?** Upload `North,1.250` again with `?numbers=comma`. The drawing goes from 1.250 to 1250, and the review lists no change at all.
5. **Should lost rows, or a new blank, hold back a chart with a comparison?** "North is highest" stays true when South becomes `[x]`. It also does with `?footer=source` on `North,7 | Sources of the Nile, | South,9`, where the row with no figure ends the table. A file that's cut short is safe too: `South,14.5 | East,5` cut to `South,1` is drawn as 1. Only `rows_lost` and `rows_skipped` hint at the last two, and nothing at the first.
6. **Should a footer be found if it has a separator in it?** With `?footer=source` and two columns, the unquoted line `Source: ONS, 2026` has two filled cells. It's drawn as a bar of 2026.
7. **Should a second row of headings be refused?** With `header` and `footer`, a file that has last year's table above this year's is read as last year's.
8. **Should an unknown option's name be refused?** `?number=comma` and `?keys=Rate` are ignored, and the upload gets 201. So `1.250` was read as 1.25.
9. **Should editors be able to get a token for account 1?** An editor who does so is still an editor through that token after their own has been replaced. Someone has to know to replace account 1's too.
10. **Is it all right that a long update stalls the desk?** With one person writing to the same dataset each second, a call on 50,000-row tables took 48 seconds, and that person waited up to 10.

## 2027-01-08, of e2de365
**Two bugs found.** Neither is in matching or moving a chart. ` | ` ends a line of a file.

### 1. An editor whose token has been ended can use it to get a new one
- **Input.** Editor 2 sends `POST /accounts/2/token` with their own token and `Content-Length: 2`, and just the `{` of the body. The admin then calls `POST /accounts/2/token`, and gets 201. The old token now gets 401 on a new request. A second later, editor 2 sends the `}`.
- **The right answer** is a refusal, with nothing changed. README.md says that a new token "ends its last", and that's the only way to shut out someone who has left, or a stolen token.
- **What it did.** It gave 201 and a working editor's token, and the token that the admin had just got stopped working. A held `POST /charts/:id/unpublish` got 200 in the same way.
- **How far it goes.** A request can be held for about 3 seconds, and gets 503 after that. But no luck is needed. A script that opens one every 0.2 seconds, and finishes the last good one when its token gets 401, kept the account through 20 of 20 replacements at random times. It then deleted a published chart.

### 2. A skipped title or footnote whose quotes are paired can get the file refused
This one is minor, since nothing is stored, and the reporter can edit the file.
- **Input.** Upload any of these with `?header=Region&footer=source`:
  - `Region,Rate | North,7 | South,4 | Source: ONS | The word "jobless," as used here`
  - `People called "jobless," by region | Region,Rate | North,"7,000" | South,4`, with `&numbers=point`
  - `"The ""real"" rate" (est.) | Region,Rate | North,7 | South,4`
- **The right answer** is 201, with that row skipped. NOTES.md lets a skipped row have stray quotes, unless one is never closed, and each of these is closed on its own line. (Strict CSV would take the `,"` in the first two to open a cell, so the owner could choose to call those a limit.) `"Jobless," as used here, means out of work` is skipped as it should be.
- **What it did.** Each got 400 `unreadable_table`. The first says that a quote isn't closed, and the others that there's text after a closing quote. The second blames line 3, which is valid.

### What else I tried
I read the code, and tried what the last review didn't, through the built server. These all worked:
- An upgrade of a database that 9851e93 wrote, with two copies starting at once. Its tables and drawings read as before.
- 1,000 races between two copies: publishing against a reporter's rewrite or deletion, a new chart against its table's deletion, an upload against its dataset's, and one name twice.
- Cutting the database's connection 708 times, during 283 uploads and updates of a dataset that were retried under idempotency keys. Each happened once, and the charts always moved together. An upload whose client hung up stored nothing.
- Misspelled, repeated and conflicting JSON fields, bad cursors and limits, and headings such as `NULL`, `{x}` and `b\`. None of the marked text in those refusals reached the log.
- Swapped columns, the order of a key's columns, a key of 300 columns, 25,000 corrections, and 20 charts that each name 48,000 respelled rows (7 s to review and move). Files of nearly 5 MB of commas, quotes, flags or accents took under 2 s a call.

### For the owner to decide
These go on from the list above. In 11 to 15, the review said `safe`, and a dataset's update moved the published chart.

11. **Should a line chart keep its rows' order?** Publish one on `Month,Rate | Jan,1 | Feb,2 | Mar,3 | Apr,4`, and upload the same rows sorted by name. The drawing runs Apr, Feb, Jan, Mar, and the review lists no change at all. SPEC.md expects reordered rows, so this seems the likeliest to happen.
12. **Should a new row hold back a claim about the average?** South is `below_average` on `North,7 | South,4 | East,5`. That's rightly false on `North,7 | South,6 | East,2`, but true again if the file also has `Total,15`, which is drawn as a bar. Only `rows_gained` hints at the total.
13. **Should a file that's partly UTF-8 be refused?** With `?encoding=windows-1252` from an earlier upload, send a UTF-8 table whose skipped footer has one Windows-1252 `©`. Zürich is drawn as `ZÃ¼rich`, and counted as one row lost and one gained.
14. **Should every flag be ignored?** With `?numbers=point`, North is still highest on `North,£950 [k] | South,£1.2 [m]`, and the bars are 950 and 1.2.
15. **Should a unit go by the rows that a chart shows?** A chart leaves out Total on `North,7% | South,4% | Total,5%`. Upload `North,0.07 | South,0.04 | Total,5%`, and there's no `unit_changed`.
16. **Should saving corrections take a revision?** An editor corrects East to Eastern. A reporter who hasn't seen that sends West to Western, and the first correction is gone, with no warning.
17. **Should an update be able to take a chart past 500 KB?** One with 48,000 keys in `only` moved to longer spellings of them. A PUT of its own definition then got 413, so its title can't be changed either.
