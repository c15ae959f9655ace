# Notes

## Open questions
- **Is a shelf "suitable" for a double-click if the field has to be converted for it?** We say yes. A shelf that takes the field as it is comes first, but Region becomes Count of Region on a free size shelf before it pushes anything off color.
- **What does a hierarchy demand?** We say only that its levels run from coarse to fine where they share a shelf. They may be on different shelves, as with Country on rows and City on color.

## Rules that must always hold
1. A drop does exactly what its preview showed.
2. No shelf ever holds more than its capacity, or a field that doesn't suit it.
3. If I switch chart type and straight back, everything is where I left it.
4. A field that I double-click goes to a free suitable shelf, if there is one, and nothing else moves.
5. No field leaves a shelf without the preview saying so, and a field that's pushed out is only lost if no shelf has room for it.
6. The query asks for everything on the shelves, once each, and for nothing else.
