# Reviews

## 2027-01-08, of 06375b1
One small bug was found. No wrong survey, lost picture or panic was seen.

### What was tried
All of it went through the built server.
- About 6,000 random pictures, covers, reopenings, reworks, rejections and sign-offs on 150 small walls, mixed with corrections, tied and late times, and kills. Each refusal, survey, status and spot agreed with a model that was written for this review.
- Odd times, names, notes, numbers and nulls, repeated and misspelled fields, paging, join codes, and README.md's example.
- A stranger, another site's wall, 16 copies of one upload at once, a retry while the first try hangs, 60 uploads at once, and a kill while busy.
- Uploads that are cut short, of 50 MiB and of one byte more. A stored picture that was changed, shortened or deleted gets 503, and is never sent wrong.
- Data saved by the version before inspections, which opens with its history, pictures and retry keys intact.
- Walls near or at their limit. With scattered pictures and sign-offs, a survey, the gaps or a cover took under 0.1 s. On walls built to be slow, the worst read took 2.6 s.

### Bugs
1. **A new wall is refused if a layer's `required` or `inspected` is null.**
   - Input: `POST SITE/walls` with `{"name":"K","width":4000,"height":2500,"layers":[{"name":"plumbing","inspected":null}]}`, or the same with `"required":null`.
   - Right answer: 201, with plumbing required and not inspected. NOTES.md says that, apart from `at`, "any other optional field that's null counts as left out". `PATCH WALL` does take these same layers.
   - What it did: 400 `bad_request`, "layers[0].inspected: is null". Nothing is saved, so no data is harmed.

### For the owner to decide
Each of these was seen, and could hurt a user. README.md or NOTES.md names the first seven, so they look deliberate.
1. **A fast clock can get old work covered.** A rework with an `at` 2 minutes ahead was sent, and then a picture with a `taken_at` 1 minute ahead. By the sender's own times the picture is the older, yet it counted as current, and the crew's cover got 201.
2. **A correction leaves no trace in the wall's history.** A manager made an inspected layer not required, and the crew covered it with no picture. The gaps said `ready`, and the history showed only a plain cover by the crew. The crew can also swap two walls' names, so that the unphotographed "Bath" seems to be `ready`.
3. **A full history keeps a bad picture current for good.** One crew member filled a wall by repeating a rejection of 1 mm² 2,199 times. The inspector's rejection and a rework then got 409. The spot still calls the picture `current`, with `history_full` as the only warning.
4. **The crew can blank a wall's gaps.** After 202 thin crossing reworks, a wall with no picture at all is listed as `too_intricate`, with empty `gaps` and `awaiting`. A client that reads only those lists would see nothing missing.
5. **A manager can sign off their own pictures.** They make someone else a manager, and themselves an inspector.
6. **A true cover can be impossible to record.** Once a later picture of its area has arrived, a late cover gets 409 `out_of_order`, even with a waiver.
7. **Almost any file is evidence.** A 3-byte "JPEG" with a `taken_at` in 2001 let a whole wall be covered. A picture whose file is gone from the disk also still counts, so the wall stays ready while the download gets 503.
8. **A stranger can spoil the replies to someone's retries.** They start a site, add that person by name, and remove them. That person's retry of an earlier upload or rework, on an unrelated site, then gets 409 `already_done` in place of its 201. Nothing is saved twice, but a client that takes the 409 for a failure might send it again under a new key.
9. **A cover can run out of time on a wall that's `ready`.** It got 422 `over_cpu`, which NOTES.md doesn't list. That took an inspected wall with one whole picture, 590 more that were each rejected in two halves, and then 196 thin crossing ones. No real crew is likely to do that, so it isn't counted as a bug.
