# Reviews

## 2027-01-09, at 2622771

One bug, of speed. No advice that I tried differed from the rules in README.md.

**Tried.** 20,000 random catalogs and records, through the built command, against a separate model of the
rules: breaks, leave, changes of major, switches, petitions, `--major`, retakes, conversions and groups, with
terms that start on an opening or closing day. All agreed. Also files that were cut short, doubled, swapped or
piped in, repeated fields, odd numbers, dates and control characters, a full disk, a caller in another project,
the large inputs of test/large.py and test/groups.py, and some 3,000 records of 12 to 45 passes in shared groups.

### Bug: placing an ordinary number of passes can take minutes

**Input.** One student with 40 passes of 3 credits, and one edition with 14 groups. No pass fits more than three.

```python
import json
codes = [f"C{n:02}" for n in range(39)]
groups = [{"name": f"G{g}", "credits": 9, "courses": [c for n, c in enumerate(codes) if (g - n) % 12 < 3]}
          for g in range(12)]
groups += [{"name": name, "credits": 3, "courses": ["Z", name]} for name in ["Ethics", "Writing"]]
json.dump({"terms": [{"name": "T", "starts": "2000-09-01"}], "rules": {"max_missed_in_a_row": 0},
           "courses": [{"code": c, "credits": 3} for c in codes + ["Z", "Ethics", "Writing"]],
           "editions": [{"name": "E", "major": "M", "opens": "2000-01-01", "groups": groups}]},
          open("catalog.json", "w"))
json.dump({"student": "Ben", "terms": [{"term": "T", "major": "M", "passed": codes + ["Z"]}]},
          open("record.json", "w"))
```

Then run `tmp/main advise catalog.json record.json --term T`.

**Right answer.** 3 credits of Writing left, within seconds. This is the size of one 120-credit degree, and with
the course Z renamed to A, the same answer takes 0.02 seconds.

**What it did.** It gave that answer after about 80 seconds, and used 780 MB. Variants, each with Z as above:

| Other passes | Their credits, in rotation | Their groups | Each fits | Time | Memory |
|-|-|-|-|-|-|
| 39 | 3, 3, 4 | 10 of 9 credits | 3 | 129 s | 1.7 GB |
| 29 | 3, 3, 4 | 10 of 9 credits | 3 | 82 s | 1.5 GB |
| 14 | 3, 4, 4.5, 5, 3.5, 2.5 | 8 of 6 credits | all 8 | 26 s | 150 MB |

These are beyond what the ticket on groups asked for, and README.md warns of more than about 15 shared passes.
But the last row has only 15, and README.md gives under half a second for 30 random ones in whole credits. That
depends on the groups: with 25 random passes of 2 to 5 credits, and ten groups that each list 60% of the
courses, 15 records in 100 took over 8 seconds. Where most passes fitted two or three groups, random
records never took over 2 seconds.

### For the owner to decide

Each of these follows a ticket or a stated rule, but could hurt a user. They use the example catalog.

1. **A petition can be shown as granted and give nothing.** Ben starts CS in 2022-fall, and has a petition for
   CS-2019 in 2023-spring. The history says "granted CS-2019 by petition", but CS-2022 binds, "No other edition
   is open", and nothing says why. The ticket says that he holds it. A petition for an edition that has closed
   or hasn't opened is shown the same way. This is question 1 in NOTES.md.
2. **A petition can cost an edition,** against the ticket's "must hold". Set `keep_start`, and add Math-2021 and
   Math-2023, which open on August 1 of those years. Ben starts Math in 2019-fall, returns in 2023-fall with a
   petition for Math-2021, changes to CS in 2024-spring with one for CS-2019, and goes back to Math in 2024-fall.
   He isn't offered Math-2019. Without the first petition, it binds him. This is question 2 in NOTES.md.
3. **The order of two passes can leave a group that can never be filled.** Give CS-2022 no free electives, and in
   place of MA150 two groups of 3 credits: Logic, from MA120, and Discrete, from MA150. Either MA120 or MA130
   gives MA150. MA130 and then MA120 fill both groups, with 21 credits left. The other order leaves 24, with
   MA130 unused and "Discrete: 0 of 3 credits (no course left)". So rule 12 holds only for the passes that are
   said to fit. Likewise, if MA150 stays required, passing MA120 first leaves Logic with "no course left".
4. **A split course can lose credits.** Under Math-2019, CS101 (6 credits) is converted to CS111 (3), and the rest
   counts for nothing, with no word of that. It leaves 30 credits, where CS111 and CS112 leave 27. Passing CS112
   afterward can't make that up, since it's already earned.
5. **One merged course can fill two groups.** Give Math-2019 two groups of 3 credits, each from CS250. CS210 and
   CS220 fill both, but CS250 itself fills only one.
6. **A switch can leave a student with no edition.** Let CS-2022 close on 2023-08-31. Ben starts CS in 2022-spring,
   switches to CS-2022 in 2022-fall and stays enrolled. In 2023-fall he has no edition, though CS-2019 still runs.
7. **In the library, one bad term stops the caller.** Building a `RecordedTerm` with a petition and the status
   `leave` panics. README.md says that such a record is refused, which is so only when it's read from JSON.
