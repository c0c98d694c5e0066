# Reviews

## 2027-01-08, of fb4e9a1
**No bug found.** I read the code, and tried these through the built server:
- README.md's scripts, odd files (byte-order marks, stray quotes, UTF-16, NULs, two tables in one), 40 spellings of a number in each notation, odd claim figures, ties, strangers, and reused idempotency keys.
- A minute of uploads, deletions, drawings and rival updates, on three datasets of 100 published charts. There were 12,000 moves, none made twice, and no 5xx. Every note that was drawn was on its row.
- A dataset's update of 15,000 charts (3 s), and of 45 tables of 50,000 rows, alone and among other writes. After `kill -9` in the middle of one, nothing had moved, and the retry worked.

One of README.md's timings is low. It gives 6 to 20 seconds for 100 charts on different tables of 400 rows and 500 columns. With 4 MB tables and their columns renamed, I saw 22, 38 and 55 seconds. All 100 moved each time.

### For the owner to decide
Each of these follows README.md or NOTES.md, but could hurt a user. ` | ` ends a line of a file. In 1 to 8, the review said `safe`, and a dataset's update moved the published chart. README.md's script sends every `safe` chart, so only a person who reads the whole review would catch one.

1. **Should a column that's matched by its values need someone's word?** A chart plots Rate and claims that North is highest, on `Region,Rate | North,7 | South,4 | East,5`. Upload `Region,Previous rate,Latest rate | North,7,3 | South,4,6 | East,5,8`. It moves to Previous rate, so it's up to date with last month's figures, though North is now lowest. January also went to February, and "Pay (£)" to "Pay ($)". Only `renamed_columns` shows it.
2. **Should a note be held back when another cell shows that its row is another place?** A note is on row `1` of `,Region,Rate | 1,North,7 | 2,South,4 | 4,East,5`, with no `label`. Upload `,Region,Rate | 1,South,8 | 2,North,4 | 4,East,5`, and it's on South. A gap in the numbers, or a total row, gets them taken as the key without `?key=`. Notes also moved between two Newports that swapped ranks, from a team to its opponent with `?key=Opponent`, and to the reverse route when From and To became `?key=Dest&key=Origin`.
3. **Should a correction lapse when a later upload contradicts it?** Correct Rate to Share, and then upload a table that has Rate again, beside a different Share. The chart plots Share, and `At 7` becomes `At 50`. Likewise, correct the code `a` to `x` for North, and then upload a table where `x` is labeled West. North's note goes to West.
4. **Should a change of `?numbers=` hold a chart back?** Upload `North,1.250` again with `?numbers=comma`. The drawing goes from 1.250 to 1250, and the review lists no change at all.
5. **Should lost rows, or a new blank, hold back a chart with a comparison?** "North is highest" stays true when South becomes `[x]`. It also does with `?footer=source` on `North,7 | Sources of the Nile, | South,9`, where the row with no figure ends the table. A file that's cut short is safe too: `South,14.5 | East,5` cut to `South,1` is drawn as 1. Only `rows_lost` and `rows_skipped` hint at the last two, and nothing at the first.
6. **Should a footer be found if it has a separator in it?** With `?footer=source` and two columns, the unquoted line `Source: ONS, 2026` has two filled cells. It's drawn as a bar of 2026.
7. **Should a second row of headings be refused?** With `header` and `footer`, a file that has last year's table above this year's is read as last year's.
8. **Should an unknown option's name be refused?** `?number=comma` and `?keys=Rate` are ignored, and the upload gets 201. So `1.250` was read as 1.25.
9. **Should editors be able to get a token for account 1?** An editor who does so is still an editor through that token after their own has been replaced. Someone has to know to replace account 1's too.
10. **Is it all right that a long update stalls the desk?** With one person writing to the same dataset each second, a call on 50,000-row tables took 48 seconds, and that person waited up to 10.
