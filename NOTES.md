# Notes

## Open questions
- **May an area that isn't ready be recorded as covered?** The spec says when an area is ready, and also that crews record what happened. Here a crew is refused. A manager may record the cover by giving a reason, and the gap then stays in the inspector's report as missing under cover.
- **Is a picture "earlier" than a rework if it was taken earlier, or uploaded earlier?** Here it's when it was taken, since phones on a site are often offline. The service takes the crew's word for that time. A picture that's sent without one counts as taken when its upload began.
- **Does reopening an area make its pictures outdated?** Here it doesn't. Only a rework does.
- **Is "download what lies behind it" one file?** Here it's a list, from front to back, with a download for each picture.

## What must always hold
1. An area is called ready to cover only when every required layer beneath it is fully photographed, and a crew can't cover one that isn't.
2. A rework makes earlier pictures outdated inside its rectangle, and nowhere else.
3. Documented and missing areas add up to the whole: every spot is in exactly one of them.
4. The owner gets every picture of a spot, from front to back, and an outdated one is never called current.
5. A picture or a record that was accepted is never lost or changed.
6. Only a site's people can see it, and only its crew and managers can add to its record.
