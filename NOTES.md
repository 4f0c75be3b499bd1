# Notes

## Open questions
- **Does someone who is added back to a site get the first replies to their earlier writes there?** Here they do, since they may read all of the site again, and an error would make saved work look as if it had failed. Nothing is saved twice either way.

## What must always hold
1. An area is called ready to cover only when every required layer beneath it is fully photographed, and every inspected one is signed off throughout it. A crew's cover is accepted only if its area is ready, both at the cover's time and by all that the wall has when it arrives. Only a manager can waive that. A wall whose history is full is never called ready.
2. Within its area and layers, a rework outdates exactly the pictures taken before it, whichever arrives first. It outdates nothing elsewhere.
3. Documented and missing areas add up to the whole: every spot is in exactly one of them.
4. The owner gets every picture of a spot, from front to back, and one that's outdated or rejected there is never called current.
5. A picture or a record that was accepted is never lost or changed.
6. Only a site's people can see it, and only its crew and managers can add pictures and work. They and its inspectors can reject a picture, and only its inspectors can sign off. Owners write nothing.
7. Only a manager can take a wall out of a site's gaps.
8. A spot is called signed off only while a picture that an inspector vouched for there is still current there, whatever order things arrive in.
9. A rejection stops only its own picture from counting, and only in its area.
10. Without a manager's waiver, no inspected layer is covered where it isn't signed off.
11. A correction changes only what it names, and one that's refused changes nothing.
12. After a correction, each layer has the same documented, covered and signed-off spots as before.
13. A wall never changes without a record of who changed it and how, and that record is never altered or lost while the wall exists.
14. Nothing that's done on one site changes the reply to a retry on another.
15. A wall's `gaps` or `awaiting` is an empty list only if nothing belongs in it.

## Other rules
- A manager may cover an area that isn't ready, by giving a reason. The gap stays in the inspector's report, as missing under cover or as awaiting a sign-off. A waiver signs nothing off.
- A picture is earlier than a rework if it was taken earlier, whenever it was uploaded.
- A reopening outdates nothing. Only a rework does, in the layers that it names.
- What lies behind a spot comes as a list, with a download for each picture.
- A rectangle includes its left and bottom edges, and not its right and top.
- Wallboard needn't be listed as a layer. A cover with no `beneath` goes in front of all of them.
- A wall's size, and its layers' names and order, can't be changed. Pictures, history, sites and accounts can't be removed. To stop a wrong picture from counting, reject it.
- The crew and managers may correct a wall's name, and make a layer required or inspected. Only a manager may make one stop being either. Naming a value that it already has needs no manager.
- A correction gets 400 for a name that a new wall couldn't have, an unknown layer or a layer that's listed twice. That comes before the 403 for needing a manager. An empty list of `layers` changes nothing.
- Surveys, gaps and new covers go by the wall as it's been corrected, even a cover that's dated before the correction. Earlier pictures, sign-offs and covers stand, so a correction can leave what's under cover missing or awaiting a sign-off.
- A correction adds no entry to the history, so a full history doesn't stop it, and it doesn't stop a manager removing the wall. A wall may have any number, and they go with it. One that changed nothing isn't listed or counted, and nor is one that an earlier version saved.
- Entries with the same time count in the order that they arrived. A picture arrives when its upload ends.
- An `at` that's blank, null or more than 30 days before its arrival gets 400. Any other optional field that's null counts as left out, including a rejection's `area`.
- A time up to 5 minutes ahead counts as now, and the time that was sent isn't kept. So a fast clock can make an old picture current.
- A cover gets 409 `out_of_order` if a picture or a rework that's dated later overlaps its area in a layer that it hides, even one that isn't required or was reopened in between, and even if the picture was rejected. That comes before `not_ready`, and a waiver doesn't lift it. `not_signed_off` comes after `not_ready`.
- A cover counts only the sign-offs that are dated no later than it, but every rejection. A rejection or a rework that arrives afterward can leave what it hides missing or unsigned.
- Rejections and sign-offs are dated on arrival, after all that the wall has, and an `at` gets 400. They never put a cover out of order, or change the time of a picture that's being uploaded.
- A rejection is for good, and is accepted even under cover, or where the picture is already outdated or rejected. Each one takes a place in the history, even a repeat. It gets 400 unless it names one of the wall's pictures and lies wholly inside it. The history lists it with that picture's layer.
- A sign-off vouches for the pictures numbered up to its `seen`, in its area and layers. It gets 409 `not_ready` unless every spot there has a current one of those, in each layer that it names, required or not. Being under cover doesn't matter. A `seen` below 0 or past the wall's last entry gets 400.
- Only someone's role at the time decides whether they may sign off, so one who is made an inspector can sign off their own pictures. A sign-off stands after its inspector leaves the site or changes role.
- An inspected layer has to be required. A new wall or a correction that would leave it otherwise gets 400.
- A reopening or a rework is never refused for being dated before other entries. So a late rework can leave a gap under a cover that was accepted.
- If the server's clock is set back, work with no `at` is still dated after all that's on the wall, and after any picture that was being uploaded. So is work whose `at` counts as now. For a `taken_at`, now is never before the wall's latest entry.
- A `taken_at` that's missing or blank gets 400. So does an unknown name in the query of an upload or a survey.
- A picture gets 409 `under_cover` if any of its rectangle was covered, in its layer, when it was taken. One taken before the cover can be uploaded afterward.
- A rework is accepted even under cover, as when a wire is fished through a closed wall. That area is then missing under cover.
- Covering what's covered, or reopening what's open, is accepted.
- `ready_to_cover` and a wall's `status` don't say whether the wall is still open, or has room to record a cover.
- Pictures are kept and sent byte for byte, including any location that the camera put in them.
- Names aren't email addresses, since the service can't tell whose an address is. Joining with an @ after a name's first character gets 400 `bad_name`. An account that already has such a name can sign in, and is like any other on the sites that it's on, but can't be added to another.
- A join code has to match exactly, and is checked before the name and the password. If `JOIN_CODE` is unset, a `code` is ignored. Changing it removes nobody. Wrong ones aren't slowed down, and nothing limits what those who have joined store together.
- A manager adds a member to a site without asking them. A site's last manager can't leave or step down.
- A wall has up to 12 layers and is up to 1 km each way. A name has up to 200 bytes, and a note, a waiver or a reason 1,000.
- A picture has up to 50 MiB, and has an hour to upload. A site's pictures have up to 100 GiB, in a million files.
- While someone isn't on a site, their retry of a write to it, or of starting it, gets 409 `already_done` and saves nothing. A retry of leaving it still gets 204. A retry of an upload goes by their role when the retry begins, so it gets 404 if they've left, and 403 if they may no longer add pictures.
- A member may use 3 million idempotency keys in 30 days, and then gets 429.
- A member starts up to 100 sites, and a site has up to 1,000 people and 10,000 walls. A wall with 2,000 entries takes only reworks and rejections, and at 2,200 its history is full. Past one of these, a write gets 409.
- A wall whose history is full has the `status` `history_full`, and no part of it is called ready. Its rectangles, `current` and `signed_off` only reflect the work that could be recorded. The crew can carry on by adding a new wall.
- A survey, a cover, a sign-off or a picture whose area falls into more than 20,000 pieces in one layer gets 422 `too_intricate`, and has to be done in smaller areas. Overlapping pictures, rejections and sign-offs make pieces too, even where nothing is missing. In a site's gaps, such a wall has that as its status, even if its history is also full.
