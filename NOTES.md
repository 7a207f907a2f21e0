# Notes

## Open questions about the spec
- **What makes the catalog "searchable"?** It's taken to mean a table that other tools can query, so the command writes CSV, and has no search of its own.
- **Where does an image saturate?** A plain grid doesn't say. The level is an option, and 65535 unless it's given.
- **What is "touching"?** It's taken widely, since a missed flag can spoil the brightness scale. A source touches a pixel that it holds, that is beside one of its own (even at a corner), or that its measuring circle covers.
- **Is a lone bright pixel "detected"?** No. Only a connected group of at least the minimum area is.

## Rules that must always hold
1. Each detected pixel belongs to exactly one source.
2. Splitting a blend loses no pixel.
3. A source that touches the edge, a masked pixel or a saturated pixel is always flagged.
4. A flagged star never sets the brightness scale.
5. Every entry has an uncertainty, and it's about as large as the real error.
6. A slope in the sky, or a star in a tile, isn't mistaken for a source's light or for noise.
