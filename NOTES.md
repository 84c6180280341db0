# Notes

## Open questions for the owner
- **Does approved leave wipe the count of missed terms, or only pause it?** It wipes the count of
  terms missed in a row, as an enrollment does. That is the safest reading of "never breaks".
- **Does leave put off a closing date?** No. An edition closes for everyone, and the loss is reported
  as a closing, never as a break.
- **May a student decline a conversion?** No. So if two courses merged into one that is worth less
  than the first of them, passing the second can leave more credits to earn than before, though
  never more required courses.
- **Do editions need "choose two of these" groups?** The brief names none. An edition is a list of
  required courses and a number of free elective credits.

## Rules that must always hold
1. Approved leave never breaks my continuous enrollment.
2. I lose an edition only when it closes, I miss more terms than the rules allow, I change my major
   or I choose a newer edition.
3. I am never offered an edition that has closed, hasn't opened or was replaced before I started.
4. A course that replaced two others is credited only if I passed both, unless the table says that
   one is enough.
5. Every course that I passed appears once: converted, kept as an elective or unused.
6. No pass counts both toward a required course and as an elective.
7. The cost of switching is exactly the difference in what I still have to earn.
