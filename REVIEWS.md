# Reviews

## 2027-01-09, at 2622771

One bug, of speed. No advice that I tried differed from the rules in README.md.

**Tried.** 20,000 random catalogs and records, through the built command, against a separate model of the
rules: breaks, leave, changes of major, switches, petitions, `--major`, retakes, conversions and groups, with
terms that start on an opening or closing day. All agreed. Also files that were cut short, doubled, swapped or
piped in, repeated fields, odd numbers, dates and control characters, a full disk, a caller in another project,
the large inputs of test/large.py and test/groups.py, and some 3,000 records of 12 to 45 passes in shared groups.

### Bug: placing an ordinary number of passes can take minutes

**Input.** One student with 40 passes of 3 credits, and one edition with 14 groups. No pass fits more than three.

```python
import json
codes = [f"C{n:02}" for n in range(39)]
groups = [{"name": f"G{g}", "credits": 9, "courses": [c for n, c in enumerate(codes) if (g - n) % 12 < 3]}
          for g in range(12)]
groups += [{"name": name, "credits": 3, "courses": ["Z", name]} for name in ["Ethics", "Writing"]]
json.dump({"terms": [{"name": "T", "starts": "2000-09-01"}], "rules": {"max_missed_in_a_row": 0},
           "courses": [{"code": c, "credits": 3} for c in codes + ["Z", "Ethics", "Writing"]],
           "editions": [{"name": "E", "major": "M", "opens": "2000-01-01", "groups": groups}]},
          open("catalog.json", "w"))
json.dump({"student": "Ben", "terms": [{"term": "T", "major": "M", "passed": codes + ["Z"]}]},
          open("record.json", "w"))
```

Then run `tmp/main advise catalog.json record.json --term T`.

**Right answer.** 3 credits of Writing left, within seconds. This is the size of one 120-credit degree, and with
the course Z renamed to A, the same answer takes 0.02 seconds.

**What it did.** It gave that answer after about 80 seconds, and used 780 MB. Variants, each with Z as above:

| Other passes | Their credits, in rotation | Their groups | Each fits | Time | Memory |
|-|-|-|-|-|-|
| 39 | 3, 3, 4 | 10 of 9 credits | 3 | 129 s | 1.7 GB |
| 29 | 3, 3, 4 | 10 of 9 credits | 3 | 82 s | 1.5 GB |
| 14 | 3, 4, 4.5, 5, 3.5, 2.5 | 8 of 6 credits | all 8 | 26 s | 150 MB |

These are beyond what the ticket on groups asked for, and README.md warns of more than about 15 shared passes.
But the last row has only 15, and README.md gives under half a second for 30 random ones in whole credits. That
depends on the groups: with 25 random passes of 2 to 5 credits, and ten groups that each list 60% of the
courses, 15 records in 100 took over 8 seconds. Where most passes fitted two or three groups, random
records never took over 2 seconds.

### For the owner to decide

Each of these follows a ticket or a stated rule, but could hurt a user. They use the example catalog.

1. **A petition can be shown as granted and give nothing.** Ben starts CS in 2022-fall, and has a petition for
   CS-2019 in 2023-spring. The history says "granted CS-2019 by petition", but CS-2022 binds, "No other edition
   is open", and nothing says why. The ticket says that he holds it. A petition for an edition that has closed
   or hasn't opened is shown the same way. This is question 1 in NOTES.md.
2. **A petition can cost an edition,** against the ticket's "must hold". Set `keep_start`, and add Math-2021 and
   Math-2023, which open on August 1 of those years. Ben starts Math in 2019-fall, returns in 2023-fall with a
   petition for Math-2021, changes to CS in 2024-spring with one for CS-2019, and goes back to Math in 2024-fall.
   He isn't offered Math-2019. Without the first petition, it binds him. This is question 2 in NOTES.md.
3. **The order of two passes can leave a group that can never be filled.** Give CS-2022 no free electives, and in
   place of MA150 two groups of 3 credits: Logic, from MA120, and Discrete, from MA150. Either MA120 or MA130
   gives MA150. MA130 and then MA120 fill both groups, with 21 credits left. The other order leaves 24, with
   MA130 unused and "Discrete: 0 of 3 credits (no course left)". So rule 12 holds only for the passes that are
   said to fit. Likewise, if MA150 stays required, passing MA120 first leaves Logic with "no course left".
4. **A split course can lose credits.** Under Math-2019, CS101 (6 credits) is converted to CS111 (3), and the rest
   counts for nothing, with no word of that. It leaves 30 credits, where CS111 and CS112 leave 27. Passing CS112
   afterward can't make that up, since it's already earned.
5. **One merged course can fill two groups.** Give Math-2019 two groups of 3 credits, each from CS250. CS210 and
   CS220 fill both, but CS250 itself fills only one.
6. **A switch can leave a student with no edition.** Let CS-2022 close on 2023-08-31. Ben starts CS in 2022-spring,
   switches to CS-2022 in 2022-fall and stays enrolled. In 2023-fall he has no edition, though CS-2019 still runs.
7. **In the library, one bad term stops the caller.** Building a `RecordedTerm` with a petition and the status
   `leave` panics. README.md says that such a record is refused, which is so only when it's read from JSON.

## 2027-01-09, second review, at 5aa32f8

No new kind of bug. The slow placing above is worse than it looked, since ordinary degrees run into it too.

**Tried.** What the first review didn't list:
- Text in Chinese, Hebrew and Persian, and with emoji and control characters. A byte-order mark, UTF-16, Latin-1,
  deep nesting, nulls, credits from 0 to the largest allowed, and bad command lines. All was shown or refused cleanly.
- In another project, the README's sample through `stet run`, `test` and `release`, JSON written and read back, and
  200,000 calls from eight tasks on one catalog, which all agreed and took 14 MB.
- 5,000 random records, each also shuffled and less its last pass. Order never changed the missing courses, and a
  further pass never added one.
- A search for slow input within the groups ticket's bound. It found nothing over half a second for each edition.
- 200 random degrees shaped like real ones, as below.

### Bug, as above: a student near the end of an ordinary degree can wait a minute and a half

**Input.** 36 spare passes of 1 to 4 whole credits, and three open editions with the same 12 groups: five subject
areas, three that cut across those, the major, its advanced courses, upper-level courses and those outside the major.
The passes and groups were drawn at random, and not built to be slow.

```python
import json, re
passes = dict(p.split(":") for p in """CS101:4 HIS208:3 PSY102:3 ART103:3 CHM207:1 MAT209:4 PSY204:3 PSY205:4
  CS100:3 CS209:3 ENG105:4 ART305:2 BIO309:4 ECO105:3 PSY209:3 PSY301:3 CS302:4 ECO302:3 ECO303:3 PSY206:2
  CHM401:4 CHM409:3 PHI302:3 PSY306:3 PSY408:1 CS306:4 ENG307:3 PHI309:3 PSY309:1 PSY401:3 ART408:3 CHM403:4
  CS408:4 ECO409:3 ENG404:3 MAT409:4""".split())
groups = [("Arts", 6, "ART"), ("Humanities", 6, "ENG|HIS|PHI"), ("Quant", 7, "CS|MAT"), ("Science", 9, "BIO|CHM"),
          ("Social", 9, "ECO|PSY"), ("Writing", 3, "PSY204|ECO105|PSY209|ECO302|ECO303|CHM401|CHM409|ENG404"),
          ("Diversity", 3, "CS101|HIS208|PSY205|BIO309|PSY209|CS302|ECO302|PSY306"),
          ("Global", 6, "CS209|ECO105|CHM401|PHI302|CS306"),
          ("Major", 18, "PSY"), ("Advanced", 12, "PSY[34]"), ("Upper", 21, "[A-Z]+[34]"), ("Outside", 12, "(?!PSY)")]
courses = {**passes, "PSY400": 3}
groups = [{"name": n, "credits": k, "courses": [c for c in courses if re.match(p, c)]} for n, k, p in groups]
terms = [{"name": f"T{n}", "starts": f"{2000 + n}-09-01"} for n in range(len(passes))]
json.dump({"terms": terms, "rules": {"max_missed_in_a_row": 0},
           "courses": [{"code": c, "credits": int(k)} for c, k in courses.items()],
           "editions": [{"name": f"E{y}", "major": "M", "opens": f"{y}-01-01", "groups": groups}
                        for y in [2000, 2001, 2002]]}, open("catalog.json", "w"))
json.dump({"student": "Ben", "terms": [{"term": f"T{n}", "major": "M", "passed": [c]} for n, c in enumerate(passes)]},
          open("record.json", "w"))
```

Then run `tmp/main advise catalog.json record.json --term T35`.

**Right answer.** 4 credits left under each edition, within seconds. Major and Advanced ask for 30 credits of PSY,
Ben has 26, and the other groups can all be filled.

**What it did.** It gave that answer after 93 seconds, and used 700 MB. Of 100 such degrees, each with one edition
and 20 to 36 spare passes, 14 took over a second and 3 took over ten. With European credits (3 to 15, some 7.5), 17
in 100 took over ten seconds, and the slowest that I let finish took 56 s and 1.5 GB. Those were run four at a time.
README.md does warn of more than about 15 shared passes, but an upper-level group and one for courses outside the
major make nearly every pass a shared one. A fix should be tried on this input as well as the first review's.

### For the owner to decide

These also follow the stated rules, and use the example catalog.

8. **A course that gained a credit leaves its old students stuck.** Add MA211, of 4 credits, and a row from MA210
   (3 credits) to it. Give CS-2022 a group of 4 credits from MA211. A student who passed MA210 has "3 of 4 credits
   (no course left)", and passing MA211 as well is "already earned". If MA211 were required, MA210 would earn it all.
9. **`check` accepts an edition that nobody can finish.** Give CS-2025 the group Systems, of 6 credits from CS310 and
   CS320. A student with CS350 and CS310 is told "3 of 6 credits (choose from CS320)". Once they pass it, they have
   "0 of 6 credits (no course left)" and 3 more credits to earn, since the two are now converted to CS350, and their
   own CS350 is "already earned". Taking either again doesn't help.
10. **One course can still count twice, by the order of the passes.** Let CS-2019 also require CS111. CS101, and then
    CS111 and CS112, leave 27 credits. The other order leaves 24: CS101 is converted, and its half CS112 is an
    elective too. Rule 9 allows it, since CS101 is a retake there, but an adviser could clear a student who is short.
11. **A course that may be repeated for credit can't be recorded.** A second pass in HU100 is always "already earned",
    and so would be a second term of a thesis or a choir. Each term of those needs its own code.
12. **With no edition open, the advice says little.** Let Math-2019 close on 2026-08-31. Ada's advice for 2027-spring
    is then the same with `--major Math` as without, in text and JSON, and never says that Math has no edition. A Math
    student is told so, but none of their passes is listed, though SPEC.md says that every one appears.
