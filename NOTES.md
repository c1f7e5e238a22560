# Notes

## Open questions about the spec
- **Is there an old Python module to match?** None was given, so legacy/rulebook_order.py was
  written first, from the spec's description. It respects chapters and pins. If it didn't, no
  allowed order could be sure to match its score.
- **What is a pinned section's position?** Here it's its place within its chapter, or among the
  chapters. A pinned 2.3 may become 4.3, unless its chapter is pinned too.
- **How are uses weighted?** Here a section that uses a term three times too early adds three. All
  terms weigh the same, however far away they're defined.
- **Is a use early if it's in the defining section, above the definition?** Here it isn't, or
  every heading that names its own subject would need a reminder.
- **What does a rulebook look like?** Here it's Markdown, and bold text defines a term. So bold
  that's only meant as emphasis defines one too.

## Rules that must always hold
1. Every section of my rulebook appears exactly once.
2. A subsection stays within its chapter, and nothing from another chapter comes between them.
3. A section that I pinned keeps its position.
4. Each use of a term before its definition is listed, and nothing else is.
5. The weighted total of those uses never exceeds the old order's.
6. Where the circular groups are small, no order of them has a lower total.
