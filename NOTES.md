# Notes

## Open questions
- **Is an unused file a user?** SPEC.md follows use "starting from pages", so we say no: a style
  that no page reaches doesn't keep its pictures near it. Its references are still corrected.
- **What happens on a name clash?** SPEC.md only forbids overwriting. The file still goes to its
  home, under a numbered name such as `logo-2.png`. The other choice was to leave it behind.
- **What is an include line, and what is a page?** SPEC.md doesn't say. We take the folder to be a
  web site. README.md lists the lines that are read, and the files that are pages.

## Rules that must always hold
1. Every reference reaches the same file after the moves as before.
2. A moved file sits in the deepest folder that contains all its users. Files that include each
   other go there together.
3. Pages never move.
4. A name clash never overwrites anything.
5. A second run moves nothing.
6. Nothing in my files changes but the paths in references, and looking at the plan changes nothing.
7. If a run is cut short, my pages still work, and the next run finishes the job.
