# What Is Behind This Wall

An HTTP store for site photos. Crews upload pictures of each layer of a wall, and record what they cover, reopen and rework. Inspectors get the rectangles that still lack a picture, and the owner can pick a spot and download what lies behind it.

## Running it

    stet build
    tmp/main

It listens on http://127.0.0.1:8080, and keeps its data in data/. `HOST`, `PORT` and `DATA` change those, and `HOSTS` lists the names that it answers to.

## A first wall
This takes curl, jq and a picture called pipes.jpg. Lengths are whole millimeters, from the wall's bottom left corner.

```sh
URL=http://127.0.0.1:8080
TOKEN=$(curl -s $URL/join --json '{"name":"ann","password":"a long password"}' | jq -r .token)
api() { route=$1; shift; curl -s -H "Authorization: Bearer $TOKEN" "$URL$route" "$@"; }

# List the layers in the order that they're built, from back to front.
SITE=/sites/$(api /sites --json '{"name":"12 Elm St"}' | jq -r .id)
WALL=$SITE/walls/$(api $SITE/walls --json '{"name":"Kitchen north","width":4000,"height":2500,
  "layers":[{"name":"framing","required":false},{"name":"plumbing"}]}' | jq -r .id)

# Photograph the left 3 m. The last meter is missing, so only those 3 m can be covered.
api "$WALL/pictures?layer=plumbing&x=0&y=0&width=3000&height=2500" --data-binary @pipes.jpg
api $WALL/survey | jq -c '.layers[1].missing'  # [{"x":3000,"y":0,"width":1000,"height":2500}]
api $WALL/covers --json '{"area":{"x":0,"y":0,"width":4000,"height":2500}}'  # 409 not_ready
api $WALL/covers --json '{"area":{"x":0,"y":0,"width":3000,"height":2500}}'

# Download the current pictures of one spot, numbered from front to back.
api "$WALL/behind?x=1200&y=900" | jq -r '.layers[].pictures[] | select(.current).download' |
  nl | while read n link; do api $link -o behind-$n.jpg; done
```

## Routes
`POST /join` and `POST /login` take a `name` and a `password`, and return the bearer `token` that the routes below need. `POST /logout` ends it. `GET /healthz` is open to anyone.

Whoever starts a site is its first `manager`. Its `crew` and managers may write, and an `inspector` or an `owner` may only read. To anyone else it's 404.

SITE is `/sites/ID`, WALL is `SITE/walls/ID`, and an `area` is `{"x","y","width","height"}`. A `?` marks what's optional.

| Route | Takes | Does |
|-|-|-|
| `POST /sites`, `GET /sites` | `name` | Starts a site, or lists yours |
| `GET SITE/people` | | Lists its people |
| `PUT SITE/people/NAME` | `role` | A manager adds someone who has joined, or changes their role |
| `DELETE SITE/people/NAME` | | A manager removes someone, or they leave |
| `POST SITE/walls` | `name`, `width`, `height`, `layers` | Adds a wall. A layer is required unless it says otherwise |
| `GET SITE/walls`, `GET WALL`, `DELETE WALL` | | Lists, shows or removes. Only a wall with no history can be removed |
| `POST WALL/pictures` | Query: `layer`, `x`, `y`, `width`, `height`, `taken_at`?, `note`? | Stores the body, which is a JPEG, PNG or WebP. Write `taken_at` as in `2027-01-08T09:30:00Z` |
| `POST WALL/covers` | `area`, `beneath`?, `waiver`?, `note`? | Hides every layer, or just those `beneath` a named one such as insulation. An area that isn't ready gets 409, unless a manager gives a reason as `waiver` |
| `POST WALL/reopenings` | `area`, `down_to`?, `note`? | Exposes every layer, or those from the front `down_to` a named one |
| `POST WALL/reworks` | `area`, `layers`?, `note`? | Outdates earlier pictures of the area, in every layer or those named |
| `GET WALL/survey` | Query: `x`?, `y`?, `width`?, `height`?, `beneath`? | Says if the area is `ready_to_cover`, and gives each layer's `documented`, `missing`, `missing_under_cover` and `covered` rectangles |
| `GET SITE/gaps` | | Lists each wall's `status`, and what its required layers are missing |
| `GET WALL/behind` | Query: `x`, `y` | Lists the layers from front to back, each with its pictures of the spot, newest first and marked `current` or not |
| `GET WALL/pictures/NUMBER` | | Downloads a picture |
| `GET WALL/history` | | Lists all that's been recorded, and by whom |

A list that has a `next` goes on at `?from=NEXT`. Send an `idempotency-key` header to make a write safe to retry. An error is `{"error": CODE, "message": …}`. NOTES.md has the limits and the finer rules.

## What's proved, and what's tested
These are proved of the functions that work out the answers, for every history of a wall and every square millimeter, whenever they give an answer:
- **Ready to cover.** An area is ready exactly when every required layer beneath has a current picture of all of it. A cover on the wall is refused as not ready exactly when that's not so and there's no waiver.
- **Reworks.** A rework outdates earlier pictures inside its own rectangle and layers, and nowhere else. No spot counts as documented on a picture that's dated before a rework of it.
- **Areas add up.** In a survey, each spot is in exactly one documented or missing rectangle, the right one, and the two totals add up to the whole.
- **Covered work.** A survey's covered rectangles are exactly what's under cover. A picture on the wall is refused as under cover exactly when some of its area was at the time.
- **Behind a spot.** The layers go from front to back. Each has every picture of that spot and no others, newest first, and a picture is current exactly when no rework of the spot followed it.
- **Privacy.** A site's walls, history and pictures can be read only for someone who's on that site. This trusts the server library's sign-in and store.

Checked on every change: history and pictures are never altered, only crew and managers add to them, only managers choose a site's people, and a site keeps a manager.

Only tested: the routes that feed those functions and send their answers, including how a picture gets its time, who may waive, and the site's list of gaps; that ordinary walls aren't refused as too intricate; and that accepted pictures outlast crashes and full disks. The tests compare the server with a plain model of a small wall.

Nothing checks what a picture shows, or that its rectangle and time are true. Only its first bytes are looked at.
