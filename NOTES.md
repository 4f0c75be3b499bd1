# Notes

## What must always hold
### Evidence
1. An area is ready to cover only when every required layer beneath it is fully photographed, and every inspected one is signed off throughout it. Unless a manager waives that, a cover is accepted only if its area is ready, both at the cover's time and by all that the wall has when it arrives. A wall whose history is full is never called ready.
2. Within its area and layers, a rework outdates exactly the pictures taken before it, whichever arrives first. It outdates nothing elsewhere.
3. A rejection stops only its own picture from counting, and only in its area.
4. A spot is called signed off only while a picture that an inspector vouched for there is still current there, whatever order things arrive in.

### Reports
5. Documented and missing areas add up to the whole: every spot is in exactly one of them.
6. A wall's `gaps` or `awaiting` is an empty list only if nothing belongs in it.
7. The owner gets every picture of a spot, from front to back, and one that's outdated or rejected there is never called current.

### The record
8. A picture or any other entry that was accepted is never lost or changed.
9. A correction changes only what it names, so each layer keeps its documented, covered and signed-off spots. One that's refused changes nothing.
10. A wall never changes without a record of who changed it and how, and that record is never altered or lost while the wall exists.

### Access
11. Only a site's people can see it, and only its crew and managers can add pictures and work. They and its inspectors can reject a picture, and only its inspectors can sign off. Owners write nothing.
12. Only a manager can take a wall out of a site's gaps.
13. Nothing that's done on one site changes the reply to a retry on another.

## Other rules
These are the ones that SPEC.md and README.md don't give.

### Accounts and people
- A join code has to match exactly, and is checked before the name and the password. If `JOIN_CODE` is unset, a `code` is ignored. Changing it removes nobody.
- Joining with an @ after a name's first character gets 400 `bad_name`, since the service can't tell whose an address is. An account that already has such a name can sign in, and is like any other on the sites that it's on, but can't be added to another.
- A manager adds a member to a site without asking them. A site's last manager can't leave or step down.
- Sites and accounts can't be removed.

### Requests
- A rectangle includes its left and bottom edges, and not its right and top. One that isn't all on its wall gets 400 `off_the_wall`.
- An optional field that's null counts as left out, apart from `at`.
- An unknown name in the query of an upload or a survey gets 400.
- A page of sites, walls, entries or corrections has up to 50, or up to a `limit` of 1 to 200.

### Walls and corrections
- A new wall or a correction that would leave a layer inspected and not required gets 400.
- A correction also gets 400 for a name that a new wall couldn't have, an unknown layer or a layer that's listed twice. That comes before the 403 for needing a manager.
- Naming a value that a layer already has needs no manager, and an empty list of `layers` changes nothing.
- A correction takes no place in the history, so a full history doesn't stop it, and it doesn't stop a manager removing the wall. A wall may have any number. One that changed nothing isn't listed or counted.

### Times
- Entries with the same time count in the order that they arrived. A picture arrives when its upload ends.
- An `at` that's blank, null or too old gets 400. So does a `taken_at` that's missing or blank.
- When a time that's ahead counts as now, the time that was sent isn't kept.
- If the server's clock is set back, work with no `at` is still dated after all that's on the wall, and after any picture that was being uploaded. So is work whose `at` counts as now. For a `taken_at`, now is never before the wall's latest entry.
- A rejection or a sign-off is dated after all that the wall has, and one with an `at` gets 400. It never puts a cover out of order, or changes the time of a picture that's being uploaded.

### Pictures
- A picture gets 409 `under_cover` if any of its rectangle was covered, in its layer, when it was taken. One taken before the cover can be uploaded afterward.
- A picture's type goes by its first bytes, whatever its `content-type` says.
- Pictures are kept and sent byte for byte, including any location that the camera put in them.

### Covers, reopenings and reworks
- A cover gets 409 `out_of_order` if a picture or a rework that's dated later overlaps its area in a layer that it hides, even one that isn't required or was reopened in between, and even if the picture was rejected. A waiver doesn't lift that. It comes before `not_ready`, which comes before `not_signed_off`.
- A cover counts every rejection that has arrived, even one that's dated after it.
- A waiver signs nothing off. What was lacking stays in the gaps, as missing under cover or as awaiting a sign-off.
- A reopening or a rework is never refused for being dated before other entries. A rework is accepted even under cover, as when a wire is fished through a closed wall.
- A rework, a rejection or a correction that arrives after a cover can leave what it hides missing or unsigned.
- Covering what's covered, or reopening what's open, is accepted.
- `ready_to_cover` and a wall's `status` don't say whether the wall is still open, or has room to record a cover.

### Rejections and sign-offs
- A rejection gets 400 unless it names one of the wall's pictures and lies wholly inside it. It's accepted even under cover, or where the picture is already outdated or rejected. Each one takes a place in the history, even a repeat, and is listed with its picture's layer.
- A sign-off may name any layer, required or not, and being under cover doesn't matter. A `seen` below 0 or past the wall's last entry gets 400.
- Only someone's role at the time decides whether they may sign off, so one who is made an inspector can sign off their own pictures. A sign-off stands after its inspector leaves the site or changes role.

### Retries
- While someone isn't on a site, their retry of a write to it, or of starting it, gets 409 `already_done`. A retry of leaving it still gets 204. If they're added back, they get their first replies again.
- A retry of an upload goes by their role when the retry begins, so it gets 404 if they've left, and 403 if they may no longer add pictures.

### Limits
- A wall has 1 to 12 layers with different names, and is up to 1 km each way. A name has up to 200 bytes, and a note, a waiver or a reason 1,000.
- A picture has up to 50 MiB. A site's pictures have up to 100 GiB, in a million files.
- A member may use 3 million idempotency keys in 30 days, and then gets 429.
- A member starts up to 100 sites, and a site has up to 1,000 people and 10,000 walls. A wall with 2,000 entries takes only reworks and rejections, and at 2,200 its history is full. Past one of these, a write gets 409.
- A survey, a cover, a sign-off or a picture whose area falls into more than 20,000 pieces in one layer gets 422 `too_intricate`, and has to be done in smaller areas. Overlapping pictures, rejections and sign-offs make pieces too, even where nothing is missing. In a site's gaps, such a wall has that as its status, even if its history is also full.
