# Notes

## Open questions
- **Does an upload move charts by itself?** We assume not. An upload changes no chart. The review shows each chart with its references moved, and a person applies that: an editor for a published chart, and anyone for a draft.
- **Is a tie still "highest"?** We assume not, since the sentence in print would then mislead.
- **Does a missing region hold back a chart that never names it?** We assume not. The chart is safe, and the review counts the rows that it gains and loses.

## Rules that must always hold
1. A note stays with its row's key, wherever that row has moved.
2. A published chart stays on the old data while anything that it points to has no match.
3. A published chart stays on the old data while any of its claims would be false on the new.
4. A table can't be deleted while a chart uses it.
5. Only an editor changes what is published, and only to what they have seen.
