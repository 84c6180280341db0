# Notes

## Rules that must always hold
1. Approved leave never breaks my continuous enrollment.
2. I lose an edition only when it closes, I miss more terms than the rules allow, I change my major
   or I choose a newer edition.
3. I am never offered an edition that has closed, hasn't opened or was replaced before I started.
4. Asking about another major offers exactly the editions that I'd hold by enrolling in it this term.
5. No petition costs me an edition, in any major, whatever other petitions I have, and none changes my
   history before its term.
6. If my history says that an edition was granted, I hold it in that term.
7. Every course that I passed appears once: converted, kept as an elective or unused. That holds even when
   no edition binds me.
8. A course that replaced two others is credited only if I passed both, unless the table says that
   one is enough.
9. No credit counts twice. A pass that's converted to a required course, or already earned, is never an
   elective too. Any other counts in one group at most, and never for more than it's worth.
10. I never earn elective credit for a course that my earlier passes give me, under any code, or that my
    other passes give me, retakes aside. A pass is called already earned only if those other passes do give it.
11. No pass is spent on a course that the other passes spent on it would earn alone, and the order of the
    table's rows never changes my advice.
12. No other placing of my passes in the groups would leave me fewer credits to earn.
13. The cost of switching is exactly the difference in what I still have to earn.
14. A bad record is refused with an error that the caller can catch, and never stops their program.

## Other rules
- Leave and absence before the first enrollment mean nothing. Leave after a break doesn't undo it, and leave
  doesn't put off a closing date.
- Approved leave or an enrollment, even in an optional term, ends a run of missed terms.
- A break loses every edition, and the total of missed terms starts again at the return. A change of
  major doesn't reset that total. Passes never expire.
- Under `restart`, going back to an earlier major doesn't bring back its old editions. Under
  `keep_start` it does, but a switch moves the start up to the chosen edition's opening, for every major.
- If a petition's edition has closed, and was also replaced before the student started, the reason given
  is the closing.
- A petition is spent in its term. A later break, switch, or change of major under `restart` takes away what
  it gave, and returning to that major doesn't bring it back.
- A group that asks for negative credits is refused, like one that asks for none.
- In the JSON, an audit of an edition without groups has an empty `groups`.
- A pass that several rows name counts toward each, as a split does.
- A row may not name a course twice, so a course that is split or absorbs another needs a new code.
- Names and codes are compared exactly. Unknown fields and names are refused, except that the courses,
  majors and editions in terms after the one asked about aren't looked up.
