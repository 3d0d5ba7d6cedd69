# Notes

## Open questions about the spec
- The spec doesn't say what becomes of the two sides of a cut. Here one side keeps the label, and
  the other gets a new one. Cubes that lie exactly on the plane keep the old label.
- It doesn't say when "later" is. Here an alias is folded by the `fold` command, and in any block
  that another edit rewrites. Nothing runs in the background.
- It names three kinds of mark: rock, feather trace and bone. Here only rock is special. It's label
  0, and every cube starts as rock. Feather traces and bones are labels that the user names.

## Rules that must always hold
1. Each label's volume is its exact number of cubes, after any edit or kill.
2. A cut changes only the label that I chose, and all of that label, even when the labels that were
   merged into it haven't been folded yet.
3. A label's number isn't given out again while any block's palette mentions it.
4. An edit happens completely or not at all, and one that has succeeded is never lost.
5. Folding never changes what a slice or a volume shows.
6. A damaged file is reported, and is never shown to me as if it were my fossil.
