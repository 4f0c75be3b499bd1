# Reviews

## 2027-01-08, of 06375b1
One small bug was found. No wrong survey, lost picture or panic was seen.

### What was tried
All of it went through the built server.
- About 6,000 random pictures, covers, reopenings, reworks, rejections and sign-offs on 150 small walls, mixed with corrections, tied and late times, and kills. Each refusal, survey, status and spot agreed with a model that was written for this review.
- Odd times, names, notes, numbers and nulls, repeated and misspelled fields, paging, join codes, and README.md's example.
- A stranger, another site's wall, 16 copies of one upload at once, a retry while the first try hangs, 60 uploads at once, and a kill while busy.
- Uploads that are cut short, of 50 MiB and of one byte more. A stored picture that was changed, shortened or deleted gets 503, and is never sent wrong.
- Data saved by the version before inspections, which opens with its history, pictures and retry keys intact.
- Walls near or at their limit. With scattered pictures and sign-offs, a survey, the gaps or a cover took under 0.1 s. On walls built to be slow, the worst read took 2.6 s.

### Bugs
1. **A new wall is refused if a layer's `required` or `inspected` is null.**
   - Input: `POST SITE/walls` with `{"name":"K","width":4000,"height":2500,"layers":[{"name":"plumbing","inspected":null}]}`, or the same with `"required":null`.
   - Right answer: 201, with plumbing required and not inspected. NOTES.md says that, apart from `at`, "any other optional field that's null counts as left out". `PATCH WALL` does take these same layers.
   - What it did: 400 `bad_request`, "layers[0].inspected: is null". Nothing is saved, so no data is harmed.

### For the owner to decide
Each of these was seen, and could hurt a user. README.md or NOTES.md names the first seven, so they look deliberate.
1. **A fast clock can get old work covered.** A rework with an `at` 2 minutes ahead was sent, and then a picture with a `taken_at` 1 minute ahead. By the sender's own times the picture is the older, yet it counted as current, and the crew's cover got 201.
2. **A correction leaves no trace in the wall's history.** A manager made an inspected layer not required, and the crew covered it with no picture. The gaps said `ready`, and the history showed only a plain cover by the crew. The crew can also swap two walls' names, so that the unphotographed "Bath" seems to be `ready`.
3. **A full history keeps a bad picture current for good.** One crew member filled a wall by repeating a rejection of 1 mm² 2,199 times. The inspector's rejection and a rework then got 409. The spot still calls the picture `current`, with `history_full` as the only warning.
4. **The crew can blank a wall's gaps.** After 202 thin crossing reworks, a wall with no picture at all is listed as `too_intricate`, with empty `gaps` and `awaiting`. A client that reads only those lists would see nothing missing.
5. **A manager can sign off their own pictures.** They make someone else a manager, and themselves an inspector.
6. **A true cover can be impossible to record.** Once a later picture of its area has arrived, a late cover gets 409 `out_of_order`, even with a waiver.
7. **Almost any file is evidence.** A 3-byte "JPEG" with a `taken_at` in 2001 let a whole wall be covered. A picture whose file is gone from the disk also still counts, so the wall stays ready while the download gets 503.
8. **A stranger can spoil the replies to someone's retries.** They start a site, add that person by name, and remove them. That person's retry of an earlier upload or rework, on an unrelated site, then gets 409 `already_done` in place of its 201. Nothing is saved twice, but a client that takes the 409 for a failure might send it again under a new key.
9. **A cover can run out of time on a wall that's `ready`.** It got 422 `over_cpu`, which NOTES.md doesn't list. That took an inspected wall with one whole picture, 590 more that were each rejected in two halves, and then 196 thin crossing ones. No real crew is likely to do that, so it isn't counted as a bug.

## 2027-01-08, a second review, of 8e30003
No new bug was found. This one looked where the review above didn't. The code hasn't changed since, and its bug with a null `inspected` is still there.

### What was tried
It went through the built server, apart from cases 3 and 9 below, which needed a simulated clock.
- One idempotency key used with another file, rectangle, wall, route, session or person, and after a change of role.
- Forty odd account names, odd layer names, years from -16000 on, repeated and blank query fields, and paging cursors that were forged or came from another site.
- The limits of 100 sites, 1,000 people and 10,000 walls, each passed by 16 callers at once. Each held exactly, and paging listed all 10,000 walls.
- Two managers removing each other, a wall removed during an upload, and a logout or a SIGTERM during one. Sixty surveys made during 600 concurrent writes each had the documented area that their `last_entry` implies.
- The journal cut short, changed, deleted, replaced in use and reached through a link. Also a second server on the same data, picture files swapped with each other, and writes that failed for lack of room. Damage was refused, apart from case 7. With every state file gone the server starts empty and logs that, and with older ones put back it starts from those.
- A 130 s upload, a resumed download, and PNG, WebP, HEIC and gzipped bodies.
- A facade of 960 overlapping pictures that were each signed off, 12 layers with 1,920 sign-offs, and surveys of up to 22 MB. Each read took under 0.5 s, and 16 large ones at once all got answers.

### Bugs
None that's new.

### For the owner to decide
Each of these was seen, and could hurt a user. README.md or NOTES.md names the gap behind each of 1 to 5, 8 and 9.
1. **One member can stop every site's writes, while walls stay `ready`.** With `STET_MEMORY=256M`, a member added about 51,000 walls to their own sites in 25 s. Another site's rework and upload then got 507, its wall was still `ready`, and `/healthz` said ok. A restart let a rework through again. Read strictly, that's against rule 1's "a wall that can't record a rework is never called ready". It isn't counted as a bug, since the sender is told, and the rule seems to mean a full history.
2. **A short join code keeps nobody out.** One connection tried 4,822 codes in 0.4 s, and joined. Changing the code afterward left that account working, and no route disables an account or changes a password.
3. **A server clock that was once ahead spoils a wall until that time comes.** One reopening was recorded while the clock was a day ahead, and the clock was then put right. A rework with no `at` was dated tomorrow. A picture taken an hour after it got 201 but didn't count, and the cover got 409 `not_ready`.
4. **Old evidence can be covered again.** After a reopening and a rework of the plumbing alone, the insulation in front of it was covered on its old picture. Also, an outdated file that was sent again with today's `taken_at` counted as current, though the wall already had those very bytes.
5. **A wall with 2,000 entries is `ready_to_cover`, but can't be covered.** Even a manager's waiver got 409, "This wall's history is full". A picture got that too, so no gap there can be filled. The survey doesn't say `history_full` until 2,200.
6. **A picture that's timed to the second can be outdated on arrival.** A rework was dated on arrival at 19:37:11.721. A picture sent after it, with a `taken_at` of 19:37:11 as README.md writes times, got 201 and didn't count. That mostly affects scripts.
7. **A journal that loses its end after a crash can make old work `ready`.** The server was killed, and the journal's last 150 bytes were cut off. It started without an accepted rework, and called the wall ready, with only a line in its log. After a clean stop, it refuses to start on such a cut. This is the library's recovery, but README.md doesn't mention backups.
8. **A rework that's over 30 days old can't be given its true time.** It gets 400, though a picture of any age is accepted. The crew has to date it later, or leave the old picture current.
9. **A retry after 31 days makes a false gap.** A rework with no `at` was sent again under its old key. It was saved as new, and the whole wall became missing under cover.
10. **Look-alike names are different people.** `ann`, `аnn` with a Cyrillic а, and `ａｎｎ` all joined. A name is all that the list of people and an entry's `by` show.
11. **A saved upload can seem to have failed.** After a crew member was made an inspector, their retry of a saved upload got 403, while their retry of a rework got its first 201. Nothing was saved twice.
12. **An upload that stalls has to start again.** One that was silent for 70 s got 408, by the library's default. NOTES.md says only that a picture "has an hour to upload".
