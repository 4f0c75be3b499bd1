# What Is Behind This Wall

Once the wallboard goes up, photographs are the only view of the pipes and wires behind it. This HTTP service stores those pictures, and shows which hidden work still lacks one before it's covered. Crews upload pictures and record their work. Inspectors get the rectangles that are missing, reject bad pictures and sign off good work. The owner can pick a spot and download what lies behind it.

## How it works
A **site** has people and walls. A **wall** has a size and a list of **layers** from back to front, such as framing, plumbing and insulation. Lengths are whole millimeters from the wall's bottom left corner, and a **spot** is one square millimeter.

Each wall keeps a **history** of numbered **entries**, and each entry is about one rectangle. There are six kinds:
- A **picture** shows one layer.
- A **cover** hides layers, and a **reopening** exposes them again.
- A **rework** says that the work was changed, which outdates earlier pictures of it.
- A **rejection** stops a bad picture from counting.
- A **sign-off** is how an inspector **vouches** for pictures, which means that they've looked at them and passed the work.

A picture is **current** at a spot unless that spot was reworked after it was taken, or the picture was rejected there. In each layer, a spot is **documented** if it has a current picture, and is otherwise **missing**. A documented spot is **signed off** if an inspector vouched for one of its current pictures there, and is otherwise **unsigned**.

An area is **ready to cover** when each **required** layer beneath it is documented throughout, and each **inspected** layer is also signed off. A layer is required unless you say otherwise, and only a required one can be inspected.

## Running it

    stet build
    tmp/main

It listens on http://127.0.0.1:8080, and keeps its data in data/. `HOST`, `PORT` and `DATA` change those, and `HOSTS` lists the names that it answers to.

- **Set `JOIN_CODE` wherever strangers can reach the service,** or anyone may join and fill its disk. It needs at least 12 bytes, and one that's shorter or blank stops the service from starting. Make it random, since wrong guesses aren't slowed down.
- **Back up the data.** That folder is the only copy of the pictures and the history. If it's damaged and loses a rework, old work can look ready to cover.
- **A server that's out of memory answers writes on every site with 507.** It keeps everything but the pictures' files in memory, and nothing limits what its members store together. `STET_MEMORY` sets how much it may use, as in `STET_MEMORY=2G`.
- **A stalled upload gets 408.** An upload may take an hour, but one that's silent for a minute has to be sent again.

## A first wall
Start the service with no `JOIN_CODE`, and run this in another terminal. It needs curl, jq and a picture called pipes.jpg.

```sh
URL=http://127.0.0.1:8080
TOKEN=$(curl -s $URL/join --json '{"name":"ann","password":"a long password"}' | jq -r .token)
api() { route=$1; shift; curl -s -H "Authorization: Bearer $TOKEN" "$URL$route" "$@"; }

# List the layers in the order that they're built, from back to front.
SITE=/sites/$(api /sites --json '{"name":"12 Elm St"}' | jq -r .id)
WALL=$SITE/walls/$(api $SITE/walls --json '{"name":"Kitchen north","width":4000,"height":2500,
  "layers":[{"name":"framing","required":false},{"name":"plumbing"}]}' | jq -r .id)

# Upload a picture of the left 3 m, as if it had just been taken.
TAKEN=$(date -u +%Y-%m-%dT%H:%M:%SZ)
api "$WALL/pictures?layer=plumbing&x=0&y=0&width=3000&height=2500&taken_at=$TAKEN" \
  --data-binary @pipes.jpg | jq .number        # 1

# The last meter is missing, so only those 3 m can be covered.
api $WALL/survey | jq -c '.layers[1].missing'  # [{"x":3000,"y":0,"width":1000,"height":2500}]
api $WALL/covers --json '{"area":{"x":0,"y":0,"width":4000,"height":2500}}' | jq .error   # "not_ready"
api $WALL/covers --json '{"area":{"x":0,"y":0,"width":3000,"height":2500}}' | jq .number  # 2

# Download the current pictures of one spot, from front to back, as behind-1.jpg and so on.
api "$WALL/behind?x=1200&y=900" | jq -r '.layers[].pictures[] | select(.current).download' |
  nl | while read n link; do api $link -o behind-$n.jpg; done
```

## People
Joining or logging in returns the bearer `token` that the other routes need, apart from `/healthz`. If `JOIN_CODE` is set, joining without it gets 403 `bad_code`. A name can't be an email address.

Whoever starts a site is its first manager. Everyone on a site may read all of it, and to anyone else it's 404. A write that your role doesn't allow gets 403.
- The `crew` adds and corrects walls, uploads and rejects pictures, and records covers, reopenings and reworks.
- A `manager` may do all of that. Only a manager chooses the site's people, removes a wall, covers an area that isn't ready, or stops a layer being required or inspected.
- An `inspector` may reject pictures, and is the only one who may sign off.
- An `owner` may only read.

## Routes
SITE is `/sites/ID`, WALL is `SITE/walls/ID`, and an `area` is `{"x","y","width","height"}`. A `?` marks what's optional. In adding or correcting a wall, each layer has a `name`, `required`? and `inspected`?. Elsewhere a layer is just its name.

| Route | Takes | Does |
|-|-|-|
| `POST /join` | `name`, `password`, `code`? | Makes an account |
| `POST /login` | `name`, `password` | Returns a new token |
| `POST /logout` | | Ends the token that it's sent with |
| `GET /healthz` | | Says that the service is up |
| `POST /sites` | `name` | Starts a site |
| `GET /sites` | | Lists your sites |
| `GET SITE/people` | | Lists its people |
| `PUT SITE/people/NAME` | `role` | Gives a role to someone who has joined |
| `DELETE SITE/people/NAME` | | Removes someone, or leaves the site |
| `POST SITE/walls` | `name`, `width`, `height`, `layers` | Adds a wall |
| `GET SITE/walls`, `GET WALL` | | Lists the walls, or shows one |
| `PATCH WALL` | `name`?, `layers`? | Corrects a wall |
| `DELETE WALL` | | Removes a wall that has no history |
| `GET WALL/corrections` | | Lists its corrections |
| `POST WALL/pictures` | Query: `layer`, `x`, `y`, `width`, `height`, `taken_at`, `note`? | Stores the body, a JPEG, PNG or WebP |
| `POST WALL/covers` | `area`, `beneath`?, `waiver`?, `at`?, `note`? | Records a cover |
| `POST WALL/reopenings` | `area`, `down_to`?, `at`?, `note`? | Records a reopening |
| `POST WALL/reworks` | `area`, `layers`?, `at`?, `note`? | Records a rework |
| `POST WALL/rejections` | `picture`, `reason`, `area`? | Rejects a picture |
| `POST WALL/signoffs` | `area`, `layers`, `seen`, `note`? | Signs off an area |
| `GET WALL/history` | | Lists the entries as they arrived |
| `GET WALL/survey` | Query: `x`?, `y`?, `width`?, `height`?, `beneath`? | Reports on a wall, or part of it |
| `GET SITE/gaps` | | Lists what each wall lacks |
| `GET WALL/behind` | Query: `x`, `y` | Lists the pictures of a spot |
| `GET WALL/pictures/NUMBER` | | Downloads a picture |

A list that has a `next` goes on at `?from=NEXT`. An error is `{"error": CODE, "message": …}`. NOTES.md has the limits and the finer rules.

Send an `idempotency-key` header to make a write safe to retry for 30 days. After that, a retry is a new write. On a site that you've left, a retry gets an error and saves nothing.

## For crews
**Photograph each layer, and then cover it.** A cover hides every layer, so wallboard needn't be listed as one. To hide only what lies behind a layer such as insulation, name that layer as `beneath`. An area that isn't ready gets 409 `not_ready` or `not_signed_off`, unless a manager gives a reason as `waiver`.

**For a repair, record a reopening and a rework.** A reopening exposes every layer, or those from the front `down_to` the one that you name, and outdates nothing. A rework applies to every layer, unless you name some. If you do, name all that you disturbed, such as insulation that you pulled out to reach a pipe. A layer that's left out can be covered again on its old picture.

**Say when things happened.** Every picture needs its `taken_at`, written as in `2027-01-08T09:30:00Z`. If you send a cover, a reopening or a rework late, give it an `at`, which can be up to 30 days old. Without one, the work is dated on arrival, after all that the wall has. The history shows when each entry happened (`at`), when it arrived (`recorded_at`) and who sent it (`by`).

**Send things in the order that they happened.** Each is judged by what has already arrived, so a picture that's sent ahead of its reopening gets 409 `under_cover`. A cover that's dated before a picture or a rework of something that it hides gets 409 `out_of_order`.

**The service takes your word for times.** A wrong one can make an old picture count as new. Phone clocks run fast, so a time up to 5 minutes ahead counts as now, which for a picture is the start of its upload. One that's further ahead gets 400.

**A fast clock can make an old picture current.** Say that your phone is 4 minutes fast. You take a picture at 10:00, someone records a rework at 10:02, and you send the picture at 10:03. It says 10:04, which counts as now, so it passes for a picture of the new work. Keep your clock right, send a picture before the rework that follows it, and retry under the same `idempotency-key`. If it has already happened, reject the picture where the work was changed.

**To correct a wrong rectangle or a mistaken rejection, send the same file again.** It's then a new picture, so give it its true `taken_at` and a new `idempotency-key`. If the rectangle was wrong, reject the first picture too. No earlier sign-off vouches for the new one.

**To correct a wall's name or what a layer needs, send `PATCH WALL`,** as in `{"layers":[{"name":"framing","required":true}]}`. What's left out or null stays as it is. The wall's pictures, sign-offs and covers still count. Surveys, gaps and new covers go by the corrected wall, even a cover with an earlier `at`. A wall's size, and its layers' names and order, can't be corrected, but a manager can remove the wall and its corrections until it has a history.

## For inspectors
**Start with the site's gaps.** Each wall has `gaps`, which is what its required layers are missing, and `awaiting`, which is what's unsigned in its inspected ones. Its `status` is one of these:
- `ready` means that all of it is ready to cover.
- `awaiting_inspection` means that it lacks only sign-offs.
- `not_ready` means that it lacks pictures.
- `history_full` means that it can't record any more reworks or rejections, so what's said of it may be out of date. Its surveys and spots have `history_full: true`, and no part of it is called ready. The crew can carry on by adding a new wall.
- `too_intricate` means that it's in too many pieces, so survey it in parts. Only such a wall has neither `gaps` nor `awaiting`.

**Survey a wall for the details.** A survey says whether the area is `ready_to_cover`. It gives each layer's `documented`, `missing`, `missing_under_cover` and `covered` rectangles, even if the layer isn't required, and splits what's documented into `signed_off` and `unsigned`.

**Reject a bad picture by its number,** in all of it or just an `area`. A rejection can't be undone, though the picture can still be downloaded.

**To sign off,** take `last_entry` from a survey, look at the pictures, and send that number as `seen`. You vouch for the pictures numbered up to it, and not for one that arrives in the meantime. You get 409 `not_ready` unless every spot has a current one of those in each layer that you name. A rework or a rejection can undo a sign-off, even under cover, so to take one back, reject its pictures.

**Sign before the cover goes up.** Rejections and sign-offs are dated on arrival. A cover with an `at` counts only the sign-offs up to that time, so work that was covered before you signed needs a manager's waiver.

**Check whether a requirement was dropped.** The gaps count each wall's `corrections`, which aren't in its history. `GET WALL/corrections` lists them as they arrived, with who made each (`by`), when (`recorded_at`), and the wall `before` and `after`. Those from before the service kept this list aren't listed or counted.

## For owners
`GET WALL/behind` lists the layers at a spot from front to back, each with its pictures, newest first. A picture has the path of its `download`, and says whether it's `current` and `signed_off` there. One that was rejected there has the first reason as `rejected`.

## What's proved, and what's tested
`stet prove --thorough` checks the proofs, and `stet test --thorough --scripts` runs the tests. The proofs trust the server library's sign-in and store, and say nothing of a request that panics or runs out of time.

### Proved of what's saved
These hold for every route, including one that's added later. A write is judged by the wall as it stands when the write arrives, so a later one can still leave a gap under an accepted cover. Rows that an earlier version saved aren't looked at again.
- A cover is saved only if its area was photographed and signed off as its layers require, or a manager waives that. It's never dated before a saved picture or rework of what it hides.
- A picture is saved only if its area was in view at the time that it's dated.
- A sign-off is saved only where there are current pictures numbered up to its `seen`, and vouches for none that arrives after it.
- No entry is ever changed or removed, and a wall that has a history is never removed.
- A wall keeps its size and its layers' names and order. Any other change is saved with a true record of it, which stays while the wall exists.
- A site's people, walls and entries are changed only by those whose role allows it, apart from starting a site or leaving one.

### Proved of the reports
These hold for every square millimeter, up to where a reply is written as JSON. They say nothing of a survey that's refused, or of what a `too_intricate` wall lacks.
- An area or a wall is called ready exactly when it's ready to cover and its history isn't full.
- A survey puts each spot in the right rectangles, and its documented and missing areas add up to the whole.
- A wall's `gaps` and `awaiting` are exactly what it lacks, and a page of them skips no wall.
- A spot lists all of its pictures and no others, in order, each rightly marked as current, signed off or rejected.
- A rework outdates only earlier pictures, in its own rectangle and layers, whichever arrived first. A rejection affects only its own picture and area.

### Proved of single steps of a request
- An entry is saved with the area and layers that were asked for. Work is saved at its `at` if that's past, and a picture no later than its `taken_at`.
- A correction changes only what it names, and one that's refused changes nothing.
- The checks of a role, an entry and a correction refuse only for the reasons given here and in NOTES.md.
- `/join` makes an account only after the check of its join code has passed, and a code that's in use has at least 12 bytes.
- A site's walls, corrections, history and pictures are read only for its people, or to check a change. That doesn't cover their ids and counts, or the list of the site's people.

### Checked on every change, and not proved
A site keeps a manager, and the limits on sites, people and walls are kept.

### Only tested
- The code that reads a request, joins the proved steps and writes the JSON is right. The tests compare the server's surveys, gaps and spots with a plain model of a small wall.
- The other lists and the replies to writes are right, as are notes, walls' names and who sent each entry. A download has the bytes that were uploaded.
- A misspelled name in a query, or a misspelled layer in a rework or a sign-off, is refused.
- A fair survey gets an answer, following `next` reaches the end, and ordinary walls aren't called too intricate. The proofs would let any wall be called that.
- Only the right join code passes, a blank or short one stops the service, and logging out ends a token.
- A manager can add anyone who has joined, and demote or remove anyone on the site.
- A retry changes nothing, its reply is kept from someone who has left, and nothing on another site affects it.
- Accepted pictures, reworks and corrections outlast crashes and full disks. A removed wall's corrections are discarded.
- No reply to an outsider gives away a site's people, walls or history. How long a reply takes isn't compared.

### Not checked
Nothing checks what a picture shows, or that its rectangle and time are true. Only its first bytes are looked at, and it still counts if its file is later lost from the disk. The proofs go by the times that were saved, so a fast clock can still make an old picture current.
