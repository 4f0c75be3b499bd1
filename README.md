# What Is Behind This Wall

An HTTP store for site photos. Crews upload pictures of each layer of a wall, and record what they cover, reopen and rework. Inspectors get the rectangles that still lack a picture, reject bad pictures and sign off good work. The owner can pick a spot and download what lies behind it.

## Running it

    stet build
    tmp/main

It listens on http://127.0.0.1:8080, and keeps its data in data/. `HOST`, `PORT` and `DATA` change those, and `HOSTS` lists the names that it answers to.

**Set `JOIN_CODE` wherever strangers can reach the service,** or anyone may join and fill its disk. It needs at least 12 bytes, and one that's shorter or blank stops the service from starting. Make it random, since wrong guesses aren't slowed down.

## A first wall
This takes curl, jq and a picture called pipes.jpg. Lengths are whole millimeters, from the wall's bottom left corner.

```sh
URL=http://127.0.0.1:8080
TOKEN=$(curl -s $URL/join --json '{"name":"ann","password":"a long password"}' | jq -r .token)
api() { route=$1; shift; curl -s -H "Authorization: Bearer $TOKEN" "$URL$route" "$@"; }

# List the layers in the order that they're built, from back to front.
SITE=/sites/$(api /sites --json '{"name":"12 Elm St"}' | jq -r .id)
WALL=$SITE/walls/$(api $SITE/walls --json '{"name":"Kitchen north","width":4000,"height":2500,
  "layers":[{"name":"framing","required":false},{"name":"plumbing"}]}' | jq -r .id)

# Photograph the left 3 m. The last meter is missing, so only those 3 m can be covered.
TAKEN=2027-01-08T09:30:00Z  # Put the time that you took it.
api "$WALL/pictures?layer=plumbing&x=0&y=0&width=3000&height=2500&taken_at=$TAKEN" --data-binary @pipes.jpg
api $WALL/survey | jq -c '.layers[1].missing'  # [{"x":3000,"y":0,"width":1000,"height":2500}]
api $WALL/covers --json '{"area":{"x":0,"y":0,"width":4000,"height":2500}}'  # 409 not_ready
api $WALL/covers --json '{"area":{"x":0,"y":0,"width":3000,"height":2500}}'

# Download the current pictures of one spot, numbered from front to back.
api "$WALL/behind?x=1200&y=900" | jq -r '.layers[].pictures[] | select(.current).download' |
  nl | while read n link; do api $link -o behind-$n.jpg; done
```

## Routes
`POST /join` and `POST /login` take a `name` and a `password`, and return the bearer `token` that the routes below need. If `JOIN_CODE` is set, joining also needs it as `code`, and otherwise gets 403 `bad_code`. A name can't be an email address. `POST /logout` ends it. `GET /healthz` is open to anyone.

Whoever starts a site is its first `manager`. Its `crew` and managers add and correct walls, and add pictures and work. They and an `inspector` may reject a picture, and only an inspector may sign off. An `owner` may only read. To anyone else it's 404.

SITE is `/sites/ID`, WALL is `SITE/walls/ID`, and an `area` is `{"x","y","width","height"}`. A `?` marks what's optional.

| Route | Takes | Does |
|-|-|-|
| `POST /sites`, `GET /sites` | `name` | Starts a site, or lists yours |
| `GET SITE/people` | | Lists its people |
| `PUT SITE/people/NAME` | `role` | A manager adds someone who has joined, or changes their role |
| `DELETE SITE/people/NAME` | | A manager removes someone, or they leave |
| `POST SITE/walls` | `name`, `width`, `height`, `layers` | Adds a wall. A layer is `required` unless it says otherwise. A required one may also be `inspected`, and then has to be signed off before it's covered |
| `GET SITE/walls`, `GET WALL`, `DELETE WALL` | | Lists, shows or removes. Only a manager can remove a wall, and only one with no history. Its corrections go with it |
| `PATCH WALL` | `name`?, `layers`? | Corrects a wall, and shows it. Each listed layer has its `name`, `required`? and `inspected`?. What's left out or null stays as it is. Only a manager can stop a layer being required or inspected, and the crew gets 403 |
| `GET WALL/corrections` | | Lists each correction that changed the wall, in order of arrival, with who made it (`by`), when (`recorded_at`), and the wall `before` and `after` |
| `POST WALL/pictures` | Query: `layer`, `x`, `y`, `width`, `height`, `taken_at`, `note`? | Stores the body, which is a JPEG, PNG or WebP. Write `taken_at` as in `2027-01-08T09:30:00Z` |
| `POST WALL/covers` | `area`, `beneath`?, `waiver`?, `at`?, `note`? | Hides every layer, or just those `beneath` a named one such as insulation. An area that isn't ready gets 409 `not_ready` or `not_signed_off`, unless a manager gives a reason as `waiver` |
| `POST WALL/reopenings` | `area`, `down_to`?, `at`?, `note`? | Exposes every layer, or those from the front `down_to` a named one |
| `POST WALL/reworks` | `area`, `layers`?, `at`?, `note`? | Outdates earlier pictures of the area, in every layer or those named |
| `POST WALL/rejections` | `picture`, `reason`, `area`? | Stops the picture with that number from counting, for good, in all of it or just the area |
| `POST WALL/signoffs` | `area`, `layers`, `seen`, `note`? | Vouches for the pictures there that are numbered up to `seen`. Gets 409 `not_ready` unless every spot has a current one of those in each layer |
| `GET WALL/survey` | Query: `x`?, `y`?, `width`?, `height`?, `beneath`? | Says if the area is `ready_to_cover`, and gives the wall's `last_entry` and each layer's `documented`, `missing`, `missing_under_cover` and `covered` rectangles. What's documented is also split into `signed_off` and `unsigned` |
| `GET SITE/gaps` | | Lists each wall's `status` (`ready`, `awaiting_inspection`, `not_ready`, `history_full` or `too_intricate`), how many `corrections` it has, what its required layers are missing (`gaps`), and what's `unsigned` in its inspected ones (`awaiting`). A `too_intricate` wall has neither field, so survey it in parts. Every other wall has both, even if they're empty |
| `GET WALL/behind` | Query: `x`, `y` | Lists the layers from front to back, each with its pictures of the spot, newest first and marked `current` and `signed_off` or not. One that's rejected there has the first reason as `rejected` |
| `GET WALL/pictures/NUMBER` | | Downloads a picture |
| `GET WALL/history` | | Lists all that's been recorded, and by whom, with when it happened (`at`) and when it arrived (`recorded_at`) |

If a survey or a spot has `history_full: true`, its wall can't record any more reworks or rejections, so the answer may be out of date.

A list that has a `next` goes on at `?from=NEXT`. Send an `idempotency-key` header to make a write safe to retry for 30 days. After that, a retry is a new write. On a site that you've left, a retry gets an error and saves nothing. An error is `{"error": CODE, "message": …}`. NOTES.md has the limits and the finer rules.

## For crews
Every picture needs its `taken_at`. If you send a cover, a reopening or a rework late, give it an `at`, which says when the work was done and is written the same way. It can be up to 30 days old. Without one, the work is dated on arrival, after all that the wall has.

**Send things in the order that they happened.** Each is judged by what has already arrived, so a picture that's sent ahead of its reopening gets 409 `under_cover`. A cover that's dated before a picture or a rework of something that it hides gets 409 `out_of_order`.

**Name every layer that you disturbed in the rework,** such as insulation that you pulled out to reach a pipe. A reopening outdates nothing, so a layer that's left out can be covered again on its old picture.

**The service takes your word for times.** A wrong one can make an old picture count as new. Phone clocks run fast, so a time up to 5 minutes ahead counts as now, which for a picture is the start of its upload. One that's further ahead gets 400.

**A fast clock can make an old picture current.** Say that your phone is 4 minutes fast. You take a picture at 10:00, someone records a rework at 10:02, and you send the picture at 10:03. It says 10:04, which counts as now, so it passes for a picture of the new work. Keep your clock right, send a picture before the rework that follows it, and retry under the same `idempotency-key`. If it has already happened, reject the picture where the work was changed.

**To correct a wrong rectangle or a mistaken rejection, send the same file again.** A rejection can't be undone, though its picture can still be downloaded. The file that's sent again is a new picture, so give it its true `taken_at` and a new `idempotency-key`. If the rectangle was wrong, reject the first picture too. No earlier sign-off vouches for the new one.

**To correct a wall's name or what a layer needs, send `PATCH WALL`,** as in `{"layers":[{"name":"framing","required":true}]}`. Its pictures and sign-offs still count, and every cover from then on goes by the corrected wall, even one with an earlier `at`. Once a layer is required or inspected, it takes a manager to undo that. A wall's size, and its layers' names and order, can't be corrected.

## For inspectors
Take `last_entry` from a survey, look at the pictures, and send that number as `seen`. A picture that arrives in the meantime then isn't vouched for. A spot stays signed off while a picture that you vouched for is current there, so a rework or a rejection can undo it, even under cover. To take back a sign-off, reject its pictures.

Rejections and sign-offs are dated on arrival. A cover with an `at` counts only the sign-offs up to that time, so work that was covered before you signed needs a manager's waiver.

A correction of a wall isn't in its history. If the gaps give a wall any `corrections`, `GET WALL/corrections` shows whether a requirement was dropped, and by whom. A survey still shows what's missing in a layer that isn't required. Corrections from before the service kept this list aren't in it.

## What's proved, and what's tested
The proofs trust the server library's sign-in and store, and say nothing of a request that panics or runs out of time.

**Proved of every change to the saved rows,** by any route, including one that's added later (src/state.stet). Each write is judged by the wall as it stands when the write arrives. So a rework, a rejection or a correction that arrives later can still leave a gap under an accepted cover. Rows that an earlier version saved aren't looked at again.
- **Covers.** Without a waiver, a cover is saved only if each required layer beneath it has a current picture of every spot, and each inspected one was signed off throughout by the cover's time. A rejected picture doesn't count, whenever it was rejected. No cover is dated before a saved picture or rework of something that it hides.
- **Waivers.** Only a manager can save a waiver. A manager can also stop a layer being required or inspected, and a cover then needs no waiver for that layer.
- **Every correction is recorded.** A wall is changed only along with its next correction, which has the wall before and after, the time, and the name that the site has for whoever changed it. No correction is saved otherwise, and none is changed or removed while its wall exists.
- **Entries.** Each one lies on its wall and has the next number. Work that isn't dated before its arrival is dated after all that the wall already has. A picture is saved with its file, and only if its area was in view at its time.
- **Inspections.** A rejection lies inside a saved picture of its wall. A sign-off is saved only if each of its spots and layers has a current picture numbered up to `seen`, and it vouches for no picture that arrives after it. Both are dated after all that the wall already has.
- **The record stays.** No entry, or row that points to a picture's file, is ever changed or removed. Nor is a site. A wall that has a history is never removed, and no wall's size, or its layers' names or order, is ever changed.
- **Who may write.** Only a site's crew and managers add its walls, pictures and work, or correct a wall. Only they and its inspectors reject a picture, and only its inspectors sign off. Only its managers remove a wall, or stop a layer being required or inspected. Only managers choose its people, apart from starting a site and leaving one.

**Proved of the replies,** for every square millimeter, up to where they're written as JSON. They don't cover a survey that's refused. Of a wall whose `status` is `too_intricate`, they say that it has neither `gaps` nor `awaiting`, and nothing of what it lacks.
- **Ready to cover.** `ready_to_cover` is true exactly when each required layer beneath has a current picture of all of the area that was asked for, each inspected one is signed off throughout it, and the history isn't full. A wall's `status` is `ready` exactly when that's so of the whole wall, and `awaiting_inspection` exactly when only sign-offs are lacking.
- **Areas add up.** In a survey, each spot is in exactly one documented or missing rectangle, the right one, and the two totals add up to the whole. The covered rectangles are exactly what's under cover. Each documented spot is in exactly one signed-off or unsigned rectangle, and no other spot is in either.
- **Signed off.** A spot is called signed off exactly when a picture that a sign-off vouches for there is current there, whatever order they arrived in.
- **Gaps.** A wall's gaps are exactly what its required layers are missing, `awaiting` is exactly what's unsigned in its inspected layers, and neither is ever empty when something belongs in it. `corrections` is how many the wall has saved, and a page skips no wall between `from` and `next`.
- **Behind a spot.** Every spot of a wall gets its layers, from front to back. Each has every picture of that spot and no others, newest first, with the path of its download. A picture is current exactly when no rework of the spot followed it and it wasn't rejected there, and signed off exactly when it's also vouched for there. `rejected` is the reason of the first rejection there, if there's one.
- **Reworks and ties.** All of these replies use every saved entry of the wall, in order of time and then of arrival. Inside its own rectangle and layers, a rework outdates the pictures that are dated before it, whichever arrived first. It outdates none that's dated after it, and nothing elsewhere.
- **Rejections.** A rejection stops the picture with its number from counting in its own area, and no other picture or spot.

**Proved of single steps of a request:**
- **What's recorded.** An entry is made with the area and layers that were asked for, and saved with them. So are a rejection's picture and reason, and a sign-off's `seen`.
- **Corrections.** A correction saves the values that it names, and changes nothing else on any site but that wall's list of corrections. One that's refused changes nothing. Each layer keeps its place and the wall its history, so what's documented, covered and signed off stays the same.
- **Refused corrections.** A well-formed correction by the crew or a manager is refused exactly when there's no such wall, it lists an unknown layer or one twice, it would leave a layer inspected and not required, or it needs a manager and comes from the crew.
- **Times.** Work is saved at its `at` if that's past, and is otherwise dated on arrival. A null `at` is refused, and a well-formed one exactly when it's over 30 days old or over 5 minutes ahead. A picture is saved at its `taken_at`, or at the start of its upload if that's earlier. If work was dated on arrival during the upload, the picture goes before it, and nothing else moves a picture.
- **Roles.** The check of a role lets everyone on a site read, its crew record and reject, its inspectors reject and sign off, and its managers do anything but sign off. It refuses the rest.
- **Refused entries.** The check of an entry refuses a rework only if it's off the wall or the history is full. It refuses a rejection only for those reasons, or for being outside its picture. It refuses any other entry only if it's off the wall, wrong in its `seen`, out of order, not ready, not signed off, under cover, too intricate or past the wall's limit.
- **Joining.** `/join` makes an account only after the check of its code has passed. A code that's in use has at least 12 bytes.
- **Privacy.** A site's walls, corrections, history and pictures are read only for someone who's on that site, or to check a change before it's saved. That doesn't cover their ids and counts, or the list of the site's people.

**Checked on every change, and not proved:** a site keeps a manager, and the limits on sites, people and walls.

**Only tested:**
- Reading a request, the handlers that join the proved steps, and writing the JSON. The tests compare the server's surveys, gaps and spots with a plain model of a small wall.
- That a misspelled name in a query, or a misspelled layer in a rework or a sign-off, is refused and not skipped.
- That an entry has its note and names who recorded it (`by`), and that a survey and the gaps give the wall's name.
- That the check of a join code passes only the right one, and that a blank or short `JOIN_CODE` stops the service.
- That a manager can add anyone who has joined, and demote or remove anyone on the site.
- That a retry under the same key changes nothing, that someone who has left a site doesn't get the reply to a write there, and that nothing that's done on one site changes a retry on another.
- That a removed wall's corrections are discarded.
- The other lists, including that of a wall's corrections, the reply to a write, and that a download has the bytes that were uploaded.
- That ordinary walls aren't called too intricate, in the gaps or for a survey, a picture, a cover or a sign-off. The proofs would allow that of any wall.
- That a fair survey gets an answer, and that following `next` reaches the end of the gaps.
- That accepted pictures, reworks and corrections outlast crashes and full disks.
- That no reply to an outsider gives away a site's people, walls or history. How long a reply takes isn't compared.

Nothing checks what a picture shows, or that its rectangle and time are true. Only its first bytes are looked at, and it still counts if its file is later lost from the disk. The proofs go by the times that were saved, so a fast clock can still make an old picture current.
