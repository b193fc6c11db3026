# Notes
## Open questions
- **Is dusk safe too?** The spec keeps the kingdom in the sunrise, but decides heat and frost from the sun's height alone, and the sun is just as low at sunset. Height decides, so dusk is as mild as dawn. Reaching it means crossing the day, the night or a polar twilight.
- **Must every reign end?** The spec only says that it lasts until the stores give out. Here the people multiply, so the kingdom eats more each day, and no route feeds it forever.

## Rules that must always hold
1. I freeze or scorch only by the sun's height where my kingdom really is, in this season, and the map's seam makes no difference.
2. A field gives me its whole stock, once, and nothing more until a full day has passed.
3. My kingdom only ever walks west, never onto a mountain or a sea, and never into a place with no way on.
4. Dawn outruns me at the equator, where the harvests are best, and near the poles I have time to rest.
5. My reign ends when the stores give out, and not before.
6. The chronicle shows the route that I really walked, lap by lap.
