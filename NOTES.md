# Notes

## Open questions
SPEC.md leaves these open. Each is answered for now as it says here.

- **Is a whole chapter worth an extra volume?** No. A book gets the fewest volumes that the binding
  limit allows. A volume may be up to a quarter thinner or thicker than the average in order to end
  with a chapter.
- **May a double-sided volume begin with a chapter that starts on a back?** Yes. Its first front is
  left blank, so that odd pages are still fronts and even pages backs.
- **Which format are the files in?** BRF: six-dot ASCII braille, with a form feed after each page.
  Unicode braille and eight-dot code pages are refused.
- **Who may use the library?** Only its staff. They share everything, and no operator is tied to a
  branch.

## Rules that must always hold
1. A book's volumes have every page once, in order.
2. The braille that I emboss is the braille that the transcriber uploaded.
3. No volume has more sheets than my branch can bind.
4. A replacement sheet has the same front and back as the sheet that it replaces, even if the
   branch's limits have changed since.
5. After an interruption I get exactly the sheets that I still need.
6. I'm never sent a book that's too wide or too long for my embosser's paper.
7. A passage has all of the print pages that I asked for.
