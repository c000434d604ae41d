# Notes

## Open questions
- **What is "the agreed order"?** SPEC.md doesn't say. We order marks by the time at which they were made, and move a slow clock forward so that a new mark is always above all that its author has seen. So an eraser also rubs out an earlier mark that its author hadn't received yet.
- **May one person undo the other's stroke?** We say no. They can erase it, and that eraser can be undone.

## Rules that must always hold
1. Once we both have the same marks, we see the same picture, in whatever order they came.
2. Getting something twice changes nothing.
3. An eraser rubs out only what came before it, and never a later mark.
4. Undoing my stroke never takes away your work. The picture is as if I had never drawn it.
5. What I draw now goes on top of everything that I can see, even if my clock is wrong.
6. The screen never goes stale: every pixel that a call changes is in an area that it returns.
